import ./country { Event }

test "a name's lines fit its plate, however it's set" (name: Text, is_town: Bool) {
  if name.is_blank() { return }
  feature: Feature = if is_town { :town(Event { bone: 0, leg: 0 }) } else { :road(0) }
  for setting in settings(name, style_of(feature)) {
    // The rim takes 6 from each side.
    expect setting.lines.all(text => setting.font.measure(text) <= F64(setting.width - 12))
    expect F64(setting.lines.size) * setting.font.size <= F64(setting.height - 12)
  }
}

// This is relative luminance, as the Web Content Accessibility Guidelines define it.
fn luminance(ink: Ink) -> F64 {
  var total = 0.0
  for i, weight in [0.2126, 0.7152, 0.0722] {
    level = F64(ink.hex[1 + 2 * i..3 + 2 * i].parse_digits(16) else panic("it's hex")) / 255.0
    total += weight
      * if level <= 0.04045 { level / 12.92 } else { ((level + 0.055) / 1.055).pow(2.4) }
  }

  total
}

test "every kind of name stands out from its plate by 7 to 1" {
  event = Event { bone: 0, leg: 0 }
  others: List<Feature> = [:sea(event), :town(event), :pass(event), :range(0), :hazard(0)]
  for feature in others + List.filled_by(4, bone => Feature.road(bone)) {
    style = style_of(feature)
    (a, b) = (luminance(style.text) + 0.05, luminance(style.plate) + 0.05)
    expect max(a, b) / min(a, b) >= 7.0
  }
}
