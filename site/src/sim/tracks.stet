// The paw prints that the bears leave, which drift with the ice and slowly fill with snow.
import math { pi }
import shading { Vec2, sign, sin }
import ../rules/ways { Place }
import ./bear { Bear }
import ./floe { Floes }
import ./sea

const lasting_seconds: F32 = 45

// `depth` runs down from 1.
pub data Print { on: Place, at: Vec2, facing: Vec2, size: F32, depth: F32 = 1 }

// A paw comes down twice in each cycle of her legs, on one side and then the other.
pub fn footfall(bear: Bear, stride_before: F32) -> Print? {
  if (bear.stride / pi).floor() == (stride_before / pi).floor() { return none }
  aside = bear.facing.perpendicular() * (sign(sin(bear.stride)) * 0.22 * bear.size())
  Print { on: try bear.footing, at: bear.at + aside, facing: bear.facing, size: bear.size() }
}

pub fn weather(edit prints: List<Print>, floes: Floes, seconds: F32) {
  prints.retain(print => print.depth > 0 and print.is_on_snow(floes))
  for edit print in prints {
    print.depth -= seconds / lasting_seconds
    if print.on is :floe(id) { print.at += floes[id].velocity_at(print.at) * seconds }
  }
}

fn Print.is_on_snow(self, floes: Floes) -> Bool {
  match @on {
    :shore(_) => sea.inland(@at) > 0
    :floe(id) => floes.get(id) is some(floe) and floe.outline.distance_to(@at) < -0.1
  }
}
