// The night's mishaps: what the crew did, what broke, and what was said on the radio.
// They're internal to story/, so that a view can't read ahead in them.
import ../rules/clock { Minute, at }
import ../rules/estate { Block }
import ../rules/logbook { Change, Note, Switch }

internal const switches: List<Switch> = [
  switch(at(23, 50), :millrace, :start(Block.millrace.flow)),
  switch(at(0, 20), :heron_flat, :start(Block.heron_flat.flow)),
  switch(at(0, 25), :willow, :start(Block.willow.flow), "wrong valve"),
  switch(at(1, 10), :cottage, :start(0)),
  switch(at(1, 35), :walnut, :fault, "flat battery"),
  switch(at(1, 40), :school, :start(0)),
  switch(at(1, 55), :long_acre, :start(0)),
  switch(at(2, 35), :millrace, :fault, "clogged filter"),
  switch(at(3, 10), :millrace, :start(Block.millrace.flow), "filter cleared"),
  switch(at(3, 15), :willow, :stop, "mistake noticed"),
  switch(at(3, 20), :quarry, :start(0)),
  switch(at(4, 10), :walnut, :start(0), "jump start"),
  switch(at(4, 20), :school, :fault, "out of diesel"),
  switch(at(5, 5), :school, :start(0), "refueled"),
  switch(at(5, 45), :cottage, :stop, "noise complaint"),
  switch(at(6, 50), :quarry, :stop),
  switch(at(6, 52), :long_acre, :stop),
  switch(at(6, 54), :walnut, :stop),
  switch(at(6, 56), :school, :stop),
]

internal const notes: List<Note> = [
  note(at(21, 0), none, "Inés", "Clear sky, no wind, dry air. It's coming. Everyone on channel 2."),
  note(at(22, 15), none, "Tom", "You can feel it sliding down the gully already."),
  note(at(22, 50), :orchard, "Priya", "Changed the battery in the Orchard sensor. It's back."),
  note(at(23, 48), :millrace, "Marek", "Pump's primed. Water going on before the heads freeze."),
  note(at(0, 26), :willow, "Marek", "Can't read these valve tags in the dark. I opened both."),
  note(at(1, 37), :walnut, "Tom", "Walnut fan just clicks. Who has the jump leads?"),
  note(at(2, 10), :long_acre, "Priya", "Long Acre came up two degrees. Lovely warm air up there."),
  note(at(2, 38), :millrace, "Marek", "No pressure in Millrace. The filter's solid with weed."),
  note(at(2, 45), :walnut, "Inés", "Leads are in my barn. Help Marek first, Tom, then fetch them."),
  note(at(3, 16), :willow, "Inés", "Why is Willow wet? It's still dormant! Shutting it off."),
  note(at(3, 30), :fox_gully, "Priya", "Nothing from Fox Gully. I can't get over there yet."),
  note(at(4, 11), :walnut, "Tom", "Walnut's turning at last. The shoots already feel stiff."),
  note(at(4, 24), :school, "Priya", "School fan has died. Nobody filled it after Tuesday."),
  note(at(4, 40), :sink, "Marek", "The Sink is white over, but those buds are fast asleep."),
  note(
    at(5, 10),
    :quarry,
    "Tom",
    "Quarry's flat out and doing nothing. The mast is as cold as I am.",
  ),
  note(at(5, 20), none, "Marek", "I can see the intake. Twenty minutes of water, if that."),
  note(at(5, 40), :heron_flat, "Marek", "Pump's sucking air. The ice is going milky."),
  note(at(5, 42), :millrace, "Marek", "Millrace has stopped too. Wet buds, and no water."),
  note(
    at(5, 44),
    :cottage,
    "Tom",
    "Neighbor's at the gate about the noise. It's nearly light, so I'll cut it.",
  ),
  note(at(6, 20), none, "Inés", "Sun's on the ridge. Keep the fans going until we're above zero."),
  note(at(6, 45), :fox_gully, "Priya", "Something chewed through the Fox Gully cable. Spliced it."),
  note(at(6, 58), none, "Inés", "Coffee, then knives out. We cut buds at nine."),
]

// A sensor sends nothing from `from`, and reports again at `until`.
internal data Outage { block: Block, from: Minute, until: Minute }

internal const outages: List<Outage> = [
  Outage { block: :orchard, from: at(22, 30), until: at(22, 50) },
  Outage { block: :fox_gully, from: at(3, 10), until: at(6, 45) },
]

fn switch(time: Minute, block: Block, change: Change, reason: Str = "") -> Switch {
  Switch { at: time, block, change, reason }
}

fn note(time: Minute, block: Block?, speaker: Str, words: Str) -> Note {
  Note { at: time, block, speaker, words }
}
