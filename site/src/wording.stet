// The words on a receipt, and the names of shards.
import ./rules/album { Peep }
import ./rules/commission { Commission }
import ./rules/glass { Color, Glass }
import ./rules/receipt { Reason, favorite_tip_percent, fresh_tip_percent }

// The number tells twins apart.
pub fn full_name(id: Int, glass: Glass) -> Text { "{glass.label()} no. {id}" }

// What a line is for, and the rate that it's worked out at, if it has one.
pub fn describe(reason: Reason) -> (Text, Text) {
  match reason {
    :door => ("A penny a peep", "")
    :clear(color) => ("Clear {color.label.lower_ascii()}", "")
    :overlaps(blends) => ("Overlaps", blends.with_noun("blend"))
    :mirrors(mirrors) => ("{mirrors.sectors} reflections", "+{mirrors.bonus_percent}%")
    :lamp(lamp) => (lamp.label, "+{lamp.bonus_percent}%")
    :mud(percent) => ("Mud", "−{percent}%")
    :favorite(color) => ("Loves {color.name}", "+{favorite_tip_percent}%")
    :fresh => ("Fresh pattern", "+{fresh_tip_percent}%")
    :repeat(times) => ("Seen lately", "pays 1/{times + 1}")
    :refund => ("Nothing again", "penny back")
    :change => ("Keep the change", "")
  }
}

// Such as "Green, rose and ruby". A blend has at least two colors.
pub fn name_blend(colors: [Color]) -> Text {
  between = colors[1..colors.size - 1].map(color => ", {color.name}").join("")
  "{colors[0].label}{between} and {colors[colors.size - 1].name}"
}

pub fn why_unfilled(commission: Commission) -> Text {
  who: Text = if commission == :zora { commission.patron } else { "The {commission.name}" }
  "{who} wants a pattern that hasn't been seen lately."
}

// What the viewer says, which is about whatever mattered most to the payment.
pub fn remark(peep: Peep) -> Text {
  choices = remarks_on(peep.receipt.lines.map(line => line.reason))
  choices[peep.number.floor_mod(choices.size)]
}

fn remarks_on(reasons: [Reason]) -> List<Text> {
  if reasons.has(:refund) { return ["Nothing, again? I'll have my penny back."] }
  if reasons.all(reason => reason is :door | :change) {
    return ["Is there meant to be something in it?", "A penny, for that?"]
  }

  if reasons.any(reason => reason is :mud(percent) and percent >= 35) {
    return ["It's very brown, isn't it?", "I can see that in a ditch for free.", "Like old gravy."]
  }

  if reasons.any(reason => reason is :repeat(_)) {
    return ["My cousin saw that one.", "Hasn't it got any others?", "Just as I'd heard. Exactly."]
  }

  for reason in reasons {
    :favorite(color) = reason else continue
    return [
      "Oh, that {color.name}!",
      "I do love a bit of {color.name}.",
      "What a fine {color.name}!",
    ]
  }

  if reasons.count(reason => reason is :clear(_)) >= 5 {
    return ["It's a cathedral in there!", "Colors I've no names for.", "I shall dream of that."]
  }

  ["Well, I never.", "How is it done?", "Pretty as a church window.", "Better than the pig race."]
}

expect why_unfilled(:zora).starts_with("Madame Zora wants")
expect describe(:overlaps(1)) == ("Overlaps", "1 blend")
expect describe(:repeat(2)) == ("Seen lately", "pays 1/3")
expect remarks_on([:door, :clear(:ruby), :mud(60), :fresh]).has("Like old gravy.")
expect remarks_on([:door, :clear(:ruby), :mud(5), :favorite(:ruby)]).has("Oh, that ruby!")
expect remarks_on([:door, :change]) == remarks_on([:door])
