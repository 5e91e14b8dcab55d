// Which part of the canvas is in view.
import page { Rect }
import extra/gestures { Motion, Placement }
import ../rules/layout { card_height, card_width, row_pitch }
import ../rules/plan { Card, Spot, extent }
import ../state/design

const min_scale = 0.25
const least_fitted_scale = 0.0001  // This fits the whole of the canvas in a phone.
const max_scale = 2.0
const margin = 14.0

var frame = Rect { x: 0.0, y: 0.0, width: 900.0, height: 700.0 }

// Until someone pans or zooms, the view keeps the whole plan in its frame.
var chosen: Placement? = none

live overview = fitted(design.current.cards, @frame)

pub live placement = @chosen else @overview

fn fitted(cards: [Card], room: Rect) -> Placement {
  left = F64(cards.map(card => card.spot.x).min() else 0)
  top = F64(cards.map(card => card.spot.y).min() else 0)
  width = F64((cards.map(card => card.spot.x).max() else 0) + card_width) - left
  height = F64((cards.map(card => card.spot.y).max() else 0) + row_pitch) - top
  largest = min((room.width - 2.0 * margin) / width, (room.height - margin) / height)
  scale = largest.clamp(least_fitted_scale, 1.15)

  Placement { x: (room.width - width * scale) / 2.0 - left * scale, y: margin - top * scale, scale }
}

pub fn set_frame(measured: Rect) { @frame = measured }

pub fn show_all() { @chosen = none }

pub fn follow(motion: Motion) {
  var moved = @placement
  least = min(min_scale, min(@overview.scale, moved.scale))  // A large plan needs more room.
  moved.follow(motion, min_scale: least, max_scale: max_scale)
  @chosen = moved
}

pub fn zoom(scale: F64) {
  follow(Motion { x: @frame.width / 2.0, y: @frame.height / 2.0, scale })
}

pub fn press(key: KeyEvent) {
  follow(gestures.key(key, @frame.width, @frame.height) else return)
  key.prevent_default()
}

// Keeps the view where it is, so that it doesn't jump when a card is put down.
pub fn keep_still() { @chosen = @placement }

pub fn spot_under(pointer: PointerEvent) -> Spot {
  // The page may have scrolled since the frame was measured.
  origin = page.rect("#canvas") else @frame
  spot_at(pointer.client_x - origin.x, pointer.client_y - origin.y)
}

pub fn middle() -> Spot { spot_at(@frame.width / 2.0, @frame.height / 2.0) }

pub fn bring_card_into_view(card: Card) {
  bring_into_view(card.spot.shifted(card_width / 2, card_height / 2))
}

pub fn bring_into_view(center: Spot) {
  if is_in_view(center) { return }

  dx = F64(middle().x - center.x) * @placement.scale
  dy = F64(middle().y - center.y) * @placement.scale
  follow(Motion { x: 0.0, y: 0.0, dx, dy })
}

pub fn is_in_view(spot: Spot) -> Bool {
  (start, end) = (spot_at(0.0, 0.0), spot_at(@frame.width, @frame.height))
  start.x <= spot.x <= end.x and start.y <= spot.y <= end.y
}

fn spot_at(left: F64, top: F64) -> Spot {
  (x, y) = @placement.point_under(left, top)
  Spot {
    x: x.round().to_int_clamped(-extent, extent),
    y: y.round().to_int_clamped(-extent, extent),
  }
}
