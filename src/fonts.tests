// The fonts that a viewer may show the pictures in. These measures are the tests' own, and share
// nothing with typesetting.stet. All are in thousandths of the type's size.

// A row of type reaches `ascent` above its baseline, and `descent` below it.
pub table Font | title: Str     | ascent: Int | descent: Int {
  times        | "Times"        | 700         | 200
  dejavu       | "DejaVu Serif" | 760         | 220
}

pub fn Font.width(self, text: Str, is_bold: Bool) -> Int {
  widths = match self {
    :times => times_widths
    :dejavu => dejavu_widths
  }

  text.chars
    .map(letter => {
      (_, plain, bold) =
        widths.first_where(row => row.0.chars.has(letter)) else panic("an unknown letter")
      if is_bold { bold } else { plain }
    })
    .sum()
}

// Some letters, and the width of each in plain type and in bold.
type Width = (Text, Int, Int)

// These are estimates, so letters of much the same width share a row.
const times_widths: List<Width> = [
  (" .,'", 250, 250),
  ("fijltI!:", 300, 330),
  ("rsJ", 370, 440),
  ("ace?", 440, 480),
  ("0123456789", 500, 500),
  ("bdghknopquvxyz", 500, 550),
  ("-♠♥♦♣", 660, 660),
  ("ABCDEFGHKLNOPQRSTUVXYZ", 720, 780),
  ("mw", 760, 800),
  ("MW", 940, 1000),
]

// These are as Chromium measured them.
const dejavu_widths: List<Width> = [
  ("'", 275, 306),
  ("j", 310, 362),
  (" ,.", 318, 348),
  ("il", 320, 380),
  (":", 337, 369),
  ("-", 338, 415),
  ("f", 370, 430),
  ("I", 395, 468),
  ("J", 401, 473),
  ("!", 402, 439),
  ("t", 402, 462),
  ("r", 478, 527),
  ("s", 513, 563),
  ("z", 527, 568),
  ("?", 536, 586),
  ("c", 560, 609),
  ("x", 564, 596),
  ("vy", 565, 581),
  ("e", 592, 636),
  ("a", 596, 648),
  ("o", 602, 667),
  ("k", 606, 693),
  ("0123456789", 636, 696),
  ("bdgpq", 640, 699),
  ("hnu", 644, 727),
  ("Y", 660, 714),
  ("L", 664, 703),
  ("T", 667, 744),
  ("P", 673, 752),
  ("S", 685, 722),
  ("F", 694, 710),
  ("Z", 695, 730),
  ("X", 712, 776),
  ("AV", 722, 776),
  ("E", 730, 762),
  ("B", 735, 845),
  ("K", 747, 869),
  ("R", 753, 831),
  ("C", 765, 796),
  ("G", 799, 854),
  ("D", 802, 867),
  ("OQ", 820, 871),
  ("U", 843, 872),
  ("w", 856, 861),
  ("H", 872, 945),
  ("N", 875, 914),
  ("♠♥♦♣", 896, 896),
  ("m", 948, 1058),
  ("M", 1024, 1107),
  ("W", 1028, 1123),
]
