// The little falls that link the fields.
import graphics { Fragment }
import shading { Quad, Rgba, Vec2, noise, saturate, smoothstep, vec2 }
import ../land/estate { Estate }
import ../land/layout { flood_delay }
import ../land/places { center_of, meters, slope_at }
import ../rules/hillside { Spillway }
import ./camera { project }
import ./mist
import ./plan { batter }
import ./weather { Conditions }

// `lip` and `foot` are spots in the picture, and `height` is the foot's. Water first runs at the
// time `from`.
pub data Fall { place: Vec2, height: F32, lip: Vec2, foot: Vec2, width: F32, from: F32 }

pub fn on(estate: Estate) -> List<Fall> {
  water = estate.hillside.water
  List.filled_by(water.shares.size, field => {
    (share, inlet) = (water.shares[field], estate.hillside.fields[field].inlet)
    (place, downhill) = (crossing(inlet, estate), downhill_at(inlet, estate))
    Fall {
      place,
      height: meters(share.level),
      lip: project(place - downhill * (batter + 0.3), meters(water.level_of(share.source))),
      foot: project(place + downhill * (batter + 0.2), meters(share.level)),
      width: width_for(share.inflow),
      from: estate.layouts[field].begun + flood_delay,
    }
  })
}

// A fall that feeds half the mountain is a few times as wide as one that feeds a single field.
fn width_for(inflow: Size) -> F32 { 0.3 + (F32(inflow) / 1000).pow(0.3) * 0.15 }

// Where a spillway crosses the wall between its two cells.
fn crossing(inlet: Spillway, estate: Estate) -> Vec2 {
  (above, below) = (estate.survey.contours[inlet.from], estate.survey.contours[inlet.to])
  wall = estate.survey.tier(inlet.from)
  center_of(inlet.from)
    .mix(center_of(inlet.to), if below < wall { (above - wall) / (above - below) } else { 0.5 })
}

// Water falls straight down a wall, whichever way the cells lie.
fn downhill_at(inlet: Spillway, estate: Estate) -> Vec2 {
  if estate.survey.tier(inlet.to) == estate.survey.tier(inlet.from) {
    return center_of(inlet.to) - center_of(inlet.from)
  }

  slope_at(inlet.to, estate.hillside.ground).normalize_or_zero() * -1
}

pub fn Fall.quad(self) -> Quad { Quad.stroke(@lip, @foot, @width + 0.6) }

pub fn Fall.color_at(self, pixel: Fragment, here: Conditions, pixel_size: F32) -> Rgba {
  (spot, drop, light) = (pixel.position_2d(), @foot - @lip, here.light)
  down = saturate((spot - @lip).dot(drop) / (drop.length_squared() + 0.001))
  off_center = spot - @lip.mix(@foot, down)
  churn = noise(vec2(spot.x * 6, spot.y * 1.6 - light.time * 6))
  sheet = smoothstep(pixel_size, -pixel_size, off_center.length() - @width * (0.36 + down * 0.14))
  foam = smoothstep(@width * 0.6 + 0.45, 0.1, ((spot - @foot) * vec2(1, 2)).length())

  running = saturate((light.time - @from) * 3) * (1 - mist.sunk_share(@place, @height, here.mist))
  white = light.colors.middle * 0.6 + light.colors.zenith * 0.7 + light.colors.rays * 0.22
  (white * (0.5 + churn * 1.1)).with_alpha(
    max(sheet * (0.45 + churn * 0.5), foam * churn * 0.8) * running
  )
}
