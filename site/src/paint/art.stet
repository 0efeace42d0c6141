// The small drawings, as SVG paths so that the canvas and the notebook can share them.
import ../rules/treasure { Kind }

pub data Shape { path: Literal, color: Literal }

fn shape(color: Literal, path: Literal) -> Shape { Shape { path, color } }

// Each treasure fills a circle of radius 10.
pub fn treasure(kind: Kind) -> List<Shape> {
  match kind {
    :pearl => [
      shape("#d9b8e6", "M-10 0a10 10 0 1 0 20 0a10 10 0 1 0-20 0"),
      shape("#fdf1fb", "M-9.2-1.2a8 8 0 1 0 16 0a8 8 0 1 0-16 0"),
      shape("#ffffff", "M-6-4a2.6 2.6 0 1 0 5.2 0a2.6 2.6 0 1 0-5.2 0"),
    ]
    :ruby => [
      shape("#c2143f", "M-6-8H6L10-2L0 10L-10-2Z"),
      shape("#ff3d66", "M-4-2H4L0 10Z M-6-8L-4-2H-10Z M6-8L10-2H4Z"),
      shape("#ffa3b6", "M-6-8H0L-4-2Z M0-8L4-2H-4Z"),
    ]
    :ammonite => [
      shape("#0f6f68", "M10 1A9.5 9.5 0 1 0 3 9.3L9 8Z"),
      shape(
        "#62ead0",
        "M9 1A8.5 8.5 0 0 0-8.4 0A7.2 7.2 0 0 0 6 2A5.4 5.4 0 0 0-4.6 0A3.4 3.4 0 0 0 2.2 1A1.7 1.7 0 0 0-1.2.4L.4 1.6A2 2 0 0 1-2.6 0A3.3 3.3 0 0 1 3.6 1.6A4.7 4.7 0 0 1-5.6 0A6 6 0 0 1 6.8 1L6.6 6.6L8.4 7Z",
      ),
    ]
    :crown => [
      shape("#ffc93c", "M-9.4-5L-4.6-.6L0-8.6L4.6-.6L9.4-5L7 7H-7Z"),
      shape("#d98e0b", "M-7.6 4H7.6L7 7H-7Z"),
      shape(
        "#fff3bd",
        "M-10.2-5.4a1.4 1.4 0 1 0 2.8 0a1.4 1.4 0 1 0-2.8 0M7.4-5.4a1.4 1.4 0 1 0 2.8 0a1.4 1.4 0 1 0-2.8 0M-1.4-8.6a1.4 1.4 0 1 0 2.8 0a1.4 1.4 0 1 0-2.8 0",
      ),
      shape("#e5305a", "M0-2L1.8.6L0 3L-1.8.6Z"),
    ]
  }
}

pub table glow_hue(kind: Kind) -> Int {
  :pearl    => 300
  :ruby     => 348
  :ammonite => 168
  :crown    => 45
}

// She faces right, with her feet at the origin. Her flask has lost its bottom.
pub const chemist: List<Shape> = [
  shape("#8f7fe0", "M-7 0V-15H-2V0Z M2 0V-15H7V0Z"),
  shape("#f2803a", "M-8 1V-4H-1L1 1Z M1 1V-4H8L11 1Z"),
  shape("#f7f7fb", "M-7-41H7L12-13H-12Z M3-41L27-54L29-49L6-33Z"),
  shape("#cfd2e6", "M2-40H3.4L4.4-13H3Z M-7-40L-13-24L-9-23L-4-36Z"),
  shape("#e8552d", "M0-63L-6-69L-8-61L-17-62L-13-54L-20-49L-12-46L-13-39L-3-43L9-56L8-65Z"),
  shape("#f5c7a1", "M-7-50a8.5 8.5 0 1 0 17 0a8.5 8.5 0 1 0-17 0"),
  shape("#2b2540", "M-7-54H10V-50H-7Z M1-52a4.6 4.6 0 1 0 9.2 0a4.6 4.6 0 1 0-9.2 0"),
  shape("#b6ff5c", "M2.6-52a3 3 0 1 0 6 0a3 3 0 1 0-6 0"),
  shape(
    "rgb(200 235 255 / 0.75)",
    "M35-75H45V-72H43.5V-65L51-52L46-54L43-51L39-55L35-51L29-53L36.5-65V-72H35Z",
  ),
  shape("#ffd23c", "M26-54a4 4 0 1 0 8 0a4 4 0 1 0-8 0"),
]
