// The animals, the people and the landscape.
import markup
import ./cast { Animal, Cast, initial }
import ./page { Font, Page }
import ./story { Hand }

const colors: List<Text> = ["#b5472f", "#2a6f97", "#4c7d3a", "#7b4f9e", "#a8681a", "#1f7f78"]
const tints: List<Text> = ["#f3cdc2", "#c4dfef", "#d2e6c6", "#e0d0ee", "#f3dcb9", "#c2e6e2"]

// Each person keeps one color on both pages.
pub fn color(hand: Hand) -> Str { colors[hand] }
pub fn tint(hand: Hand) -> Str { tints[hand] }

// An animal that faces right, with its feet at the origin. It's about 80 high.
fn figure(animal: Animal) -> Html {
  match animal {
    :camel => """
      <g fill="#c08a4a" stroke="#c08a4a" stroke-linecap="round" stroke-linejoin="round">
      <path d="M-13 -38l3 19l1 18M12 -38l-3 19l-2 18" fill="none" stroke="#a06f36" stroke-width="4.5"/>
      <path d="M-21 -40l-4 20l1 19M18 -40l4 20l1 19" fill="none" stroke-width="5"/>
      <path d="M-27 -47q-7 6 -6 19" fill="none" stroke-width="2.5"/>
      <ellipse cy="-44" rx="27" ry="13"/><path d="M-22 -50q8 -24 19 -24t22 24z"/>
      <path d="M20 -44q22 10 22 -22" fill="none" stroke-width="9"/>
      <ellipse cx="48" cy="-68" rx="11" ry="5"/><path d="M39 -70l-1 -7l5 4z"/>
      <path d="M-12 -69q9 -9 19 0l1 24h-21z" fill="#b5472f" stroke="none"/>
      <path d="M-13 -49h21" stroke="#f6d365" stroke-width="2"/>
      <circle cx="47" cy="-70" r="1.3" fill="#33281e" stroke="none"/></g>
      """
    :goat => """
      <g fill="#8d7460" stroke="#8d7460" stroke-linecap="round" stroke-linejoin="round">
      <path d="M-12 -26l2 25M11 -26l-2 25" stroke="#6d5747" stroke-width="4"/>
      <path d="M-19 -28l-3 14l1 13M17 -28l2 27M-23 -38l-6 -8" fill="none" stroke-width="4.5"/>
      <rect x="-24" y="-43" width="47" height="22" rx="10"/>
      <path d="M17 -36l10 -16" stroke-width="11"/><path d="M28 -55l12 7" stroke-width="9"/>
      <path d="M28 -60q-2 -13 -15 -11" fill="none" stroke="#4a3b2f" stroke-width="3"/>
      <path d="M24 -56l-9 1" stroke="#6d5747" stroke-width="4"/>
      <path d="M35 -45l1 10l4 -9z" fill="#4a3b2f" stroke="none"/>
      <ellipse cx="-4" cy="-35" rx="10" ry="7" fill="#f5ecdd" stroke="none"/>
      <circle cx="32" cy="-55" r="1.3" fill="#1d1610" stroke="none"/></g>
      """
    :sheep => """
      <path d="M-16 -22v21M-8 -22v21M9 -22v21M17 -22v21" stroke="#4a3b2f" stroke-width="4" stroke-linecap="round"/>
      <path d="M-23 -41a10 10 0 0 1 15 -8a10 10 0 0 1 16 0a10 10 0 0 1 15 8a9 9 0 0 1 0 16a10 10 0 0 1 -15 7a11 11 0 0 1 -16 0a10 10 0 0 1 -15 -7a9 9 0 0 1 0 -16z" fill="#fffdf7" stroke="#b9aa92" stroke-width="1.5"/>
      <path d="M29 -45l8 7" stroke="#4a3b2f" stroke-width="12" stroke-linecap="round"/>
      <path d="M25 -45l-6 4" stroke="#4a3b2f" stroke-width="4.5" stroke-linecap="round"/>
      <circle cx="28" cy="-51" r="5" fill="#fffdf7" stroke="#b9aa92"/>
      <circle cx="34" cy="-43" r="1.3" fill="white"/>
      """
    :llama => """
      <g fill="#f7eedd" stroke="#f7eedd" stroke-linecap="round" stroke-linejoin="round">
      <path d="M-11 -28l1 27M10 -28l-1 27" stroke="#dccbae" stroke-width="5"/>
      <path d="M-18 -30l-2 29M17 -30l1 29M-22 -41l-6 1" stroke-width="6"/>
      <rect x="-23" y="-46" width="46" height="24" rx="11"/>
      <path d="M17 -38l4 -32" stroke-width="11"/><path d="M22 -71l11 2" stroke-width="9"/>
      <path d="M18 -75l-2 -9M23 -75v-9" stroke-width="3"/>
      <path d="M-12 -47h20v17h-20z" fill="#b5472f" stroke="none"/>
      <path d="M-11 -35h18" stroke="#f6d365" stroke-width="2"/>
      <circle cx="26" cy="-72" r="1.3" fill="#33281e" stroke="none"/></g>
      """
  }
}

// The shape of a person, 40 high, standing at the given point.
fn robe(x: Int, y: Int, fill: Str) -> Html {
  """
    <g transform="translate({x} {y})"><path d="M-13 0q0 -27 13 -27t13 27z" fill="{fill}"/>
    <circle cy="-32" r="7" fill="#c9956b"/><path d="M-7.5 -33a7.5 7.5 0 0 1 15 0z" fill="{fill}"/></g>

    """
}

pub fn person(edit sheet: Page, x: Int, y: Int, hand: Hand, cast: Cast) {
  sheet.add(robe(x, y, color(hand)))
  font = Font { size: 14, color: "white", is_bold: true, anchor: :middle }
  sheet.write(x, y - 6, "{initial(cast.name(hand))}", font)
}

pub fn trader(edit sheet: Page, x: Int, y: Int) {
  sheet.add(robe(x, y, page.faint_ink))
  sheet.add("<path d='M{x - 12} {y - 34}h24' stroke='{page.ink}' stroke-width='2.5'/>\n")
  sheet.write(x, y + 10, "trader", Font { size: 9, color: page.faint_ink, anchor: :middle })
}

pub const banner_height = 140
const name_height = 14

// Draws the people in front of a herd. The herd runs off the edge, so that nobody counts it.
pub fn banner(edit sheet: Page, hands: Int, cast: Cast) {
  (sky, far, near) = match cast.animal {
    :camel => ("#fdeccb", "#f3d59f", "#ecc683")
    :goat => ("#e6f0f4", "#cdd8c0", "#c3d19d")
    :sheep => ("#e2f0f8", "#c3dfae", "#a9d08e")
    :llama => ("#e2ecf6", "#b4bfd0", "#b9c58f")
  }

  // The herd makes way for long names, but some of it always shows.
  (names, font) = (cast.names[..hands], Font { size: 12, anchor: :middle })
  row = font.spread(names, max(34, font.measure(names[0]) / 2 + 6), 50, 480)
  shift = max(0, row.centers[hands - 1] + font.measure(names[hands - 1]) / 2 - 310)

  // Each animal's place and size, which is in percent.
  back = [(300, 82, 42), (395, 72, 38), (492, 66, 38), (596, 62, 36)]
  front = [(375, 132, 80), (470, 127, 74), (570, 133, 84), (675, 128, 78)]
  herd = (back[..] + front).map(((x, y, size)) => placed(cast.animal, x + shift, y, size))
  sheet.add("""
    <svg x="{page.margin}" y="{sheet.y}" width="{page.content_width}" height="{banner_height}">
    <path d="M0 0h700v140h-700z" fill="{sky}"/><circle cx="255" cy="36" r="20" fill="#f6c453"/>
    <path d="M0 62q90 -42 200 -4t250 -4t250 -6v92h-700z" fill="{far}"/>
    <path d="M0 92q150 -26 330 0t370 -4v52h-700z" fill="{near}"/>
    {herd}</svg>

    """)

  feet = sheet.y + 114 - (row.lines - 1) * name_height
  for hand, name in names {
    x = page.margin + row.centers[hand]
    person(edit sheet, x, feet, hand, cast)
    sheet.write(x, feet + 15 + hand % row.lines * name_height, name, font)
  }

  sheet.y += banner_height
}

// An animal that faces left, toward the people.
fn placed(animal: Animal, x: Int, y: Int, percent: Int) -> Html {
  scale = F64(percent) / 100.0
  "<g transform='translate({x} {y}) scale({-scale} {scale})'>{figure(animal)}</g>\n"
}
