import ./examples { borrow, repay, share }

fn methods(events: [Event], scale: Scale) -> List<Method?> {
  List.filled_by(events.size, at => method(events, at, 2, scale))
}

test "a later share needs boxes, and a share of an untouched herd may have them" {
  events: List<Event> = [
    share(0, 2, (1, 2), :original),
    share(0, 3, (1, 3), :original),
    share(0, 4, (1, 2), :remaining),
  ]
  scale = Scale { boxes: 6, borrowed: 0, boxed: :all_shares }
  expect later(events).map(taking => taking.at) == [1]
  expect methods(events, scale) == [:in_boxes, :in_boxes, :by_parts]
  expect methods(events, Scale { ..scale, boxed: :later_shares })
    == [:by_parts, :in_boxes, :by_parts]
  expect methods(events, Scale { ..scale, boxes: 1 }) == [:by_parts, none, :by_parts]
}

test "boxes measure only a visitor's share of the owner's herd, with the same loan" {
  last = each(
    share(1, 2, (1, 3), :original),
    share(0, 1, (1, 3), :original),
    share(0, 2, (1, 3), :original, borrowed: 1),
  )
  scale = Scale { boxes: 6, borrowed: 0, boxed: each(Boxed.all) }
  expect methods([share(0, 1, (1, 2), :original), last], scale) == [:by_parts, none]
}

test "the boxes count the loan of the last share that can be drawn in them" {
  events: List<Event> = [
    share(0, 2, (1, 2), :original),
    borrow(0, 2),
    share(0, 3, (1, 3), :original, borrowed: 2),
    repay(0, 2),
    share(0, 4, (1, 2), :remaining),
  ]
  expect borrowed_in_boxes(events, 2) == 2
}
