// What the page says about a file that's being imported.
import ./rules/geojson { Feature }
import ./rules/importing { LeftOut, LevelField, Refusal, Way }
import ./rules/plan { Levels, most_corners }
import ./rules/rd
import ./words

pub table effect(way: Way) -> Str {
  :new_plan => "Starts a plan with the same rules, and only these shapes."
  :add      => "Puts these shapes on top of all that's there."
  :replace  => "Removes every proposed shape first. The existing site stays as it is."
}

// Its number says where to find it in the file.
fn title(feature: Feature) -> Text {
  part = if feature.part is some(number) { ", part {number}" } else { "" }
  name = if feature.name is some(given) { " (“{given}”)" } else { "" }
  "Feature {feature.number}{part}{name}"
}

pub fn why_left_out(it: LeftOut) -> Text {
  why = match it.reason {
    :no_kind => "has no kind that this page knows"
    :not_proposed(kind) => "is part of the existing site ({kind.label}), and not of a proposal"
    :wrong_form(kind) if kind.is_culvert() => "is a Polygon, and a culvert has to be a LineString"
    :wrong_form(_) => "is a LineString, which only a culvert can be"
    :no_shape => match it.feature.form {
      :other(geometry) => "is a {geometry}, and not a Polygon or a culvert's LineString"
      :missing => "has no geometry"
      :damaged => "has coordinates that can't be read"
      else => "has no size"
    }
  }

  "{title(it.feature)} {why}."
}

// It's none unless the area lacks one of its levels.
pub fn about_levels(feature: Feature, name: Str) -> Text? {
  blank = Levels {}
  missing = LevelField.all
    .filter(field => field.entry_of(feature) == :missing)
    .map(field => match field {
      :level => "level ({words.level(blank.level)})"
      :bank_height => "bank height ({blank.bank_height} m)"
      :rise => "rise ({blank.rise} m)"
    })

  last = try missing.last()
  others = if missing.size > 1 { missing[..missing.size - 1].join(", ") + " and " } else { "" }
  "{name} takes the blank site's {others}{last}."
}

pub fn why_refused(refusal: Refusal) -> Text {
  match refusal {
    :nothing_taken => "Nothing in the file is taken."
    :outside_rd(feature) => "{title(feature)} has a coordinate outside RD. In meters, x runs from "
      + "{rd.least_x.with_commas()} to {rd.most_x.with_commas()}, and y from {rd.least_y.with_commas()} to {rd.most_y.with_commas()}."
    :beyond_site(feature, origin) => "{title(feature)} lies beyond the site, which reaches 2 km each way from {words.origin(origin)}."
    :bad_level(feature, :level) =>
      "{title(feature)} has a level that isn't a number from -20 to 400."
    :bad_level(feature, field) =>
      "{title(feature)} has a {field.name} that isn't a number from 0.01 to 10."
    :too_many_corners(count) => "The plan would have {count.with_commas()} corners, and the limit is {most_corners.with_commas()}."
  }
}
