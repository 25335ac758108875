// The arithmetic behind the claims of undoing.stet.
part of undoing

// Of the first `size` equal parts, up to `kept` stay and the rest are put back.
proof fn equal_parts_add_up(parts: [Piece], part: Amount, kept: Int, box_size: Int, size: Int) {
  require 0 <= size <= parts.size, kept >= 0
  require every index, piece in parts {
    piece.amount == part and piece.fate == if index < kept { :stays } else { :put_back }
  }

  claim held(parts[..size], :stays, box_size) == min(size, kept) * worth(part, box_size)
  claim held(parts[..size], :put_back, box_size) == max(size - kept, 0) * worth(part, box_size)
  claim held(parts[..size], :taken_off, box_size) == 0

  if size > 0 { equal_parts_add_up(parts, part, kept, box_size, size - 1) }
}
