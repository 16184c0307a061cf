// Plays the cue list through, to find what each fixture draws in each cue.
//
// Cue 0 is always the dark state before the first cue, so even a show with no cues is checked.
import json { Json }
import ./fixtures { Feed, FixtureType }
import ./loads { Currents }
import ./units { Percent }

pub const dark_state = "(dark)"

// `levels` is keyed by channel.
pub data Cue { name: Text, levels: Map<Text, Percent> }

// With `tracking`, a channel that a cue leaves out stays where it was. Without, it goes to 0.
// There's no default, since the wrong one would hide load.
pub data Show {
  tracking: Bool,
  cues: List<Cue>,
  protected: List<Text> = [],  // The channels that trims leave alone.
}

pub Show is Json

pub fn Show.cue_count(self) -> Size { @cues.size + 1 }

pub spec fn Show.is_named(self, cue: Int, name: Str) -> Bool {
  if cue == 0 { name == dark_state } else { @cues.get(cue - 1) is some(look) and name == look.name }
}

pub fn Show.cue_name(self, cue: Size) -> Text {
  if cue == 0 { dark_state } else { @cues[cue - 1].name }
}

// The channels that any cue sets.
pub fn Show.channels(self) -> List<Text> {
  claim every channel: Text {
    result.has(channel) == any look in @cues { look.levels.has(channel) }
  }

  Set.of(@cues.flat_map(cue => cue.levels.keys())).keys()
}

pub spec fn Show.never_lights(self, channel: Text?) -> Bool {
  every cue in 0..@cues.size + 1 { @level(channel, cue) == 0 }
}

// Whether a fixture with this channel, or with none, is ever up.
pub fn Show.lights(self, channel: Text?) -> Bool {
  claim if result { not @never_lights(channel) }

  name = channel else return true
  @cues.any(cue => cue.levels.get(name) is some(level) and level > 0)
}

// Nothing turns off a fixture that has no channel, so it's at full throughout.
pub spec fn Show.level(self, channel: Text?, cue: Int) -> Int {
  if channel is some(name) { @channel_level(name, cue) } else { 100 }
}

pub spec fn Show.channel_level(self, channel: Str, cue: Int) -> Int {
  decreases cue
  claim 0 <= result <= 100
  claim result == 0 or any look in @cues { look.levels.has(channel) }

  look = @cues.get(cue - 1) else return 0
  if look.levels.get(channel) is some(level) { return level }
  if @tracking { @channel_level(channel, cue - 1) } else { 0 }
}

pub fn Show.currents(self, fixture: FixtureType, feed: Feed, channel: Text?) -> Currents {
  claim result.size == @cues.size + 1
  claim every current in result { current >= fixture.current(feed, 0) }
  claim every cue, current in result {
    current == fixture.exact_current(feed.phases.count, feed.phase_volts, @level(channel, cue))
  }

  levels = if channel is some(name) {
    @levels(name)
  } else {
    List.filled(@cue_count(), Percent(100))
  }

  levels.map(level => fixture.current(feed, level))
}

pub fn Show.levels(self, channel: Str) -> List<Percent> {
  claim result.size == @cues.size + 1
  claim every cue, level in result { level == @channel_level(channel, cue) }

  var level: Percent = 0
  var levels: List<Percent> = [level]
  for cue in @cues {
    level = cue.levels.get(channel) else if @tracking { level } else { 0 }
    levels.push(level)
  }

  levels
}

// Whether two shows differ in nothing but their levels.
pub spec fn Show.has_outline_of(self, other: Show) -> Bool {
  @tracking == other.tracking
    and @protected == other.protected
    and @cues.size == other.cues.size
    and every i, look in @cues { look.name == other.cues[i].name }
}

// Gives a channel these levels, by setting it in each cue where it would otherwise have another.
pub fn Show.set_levels(edit self, channel: Str, levels: [Percent]) {
  require levels.size == @cues.size + 1, levels[0] == 0
  claim @has_outline_of(old self)
  claim every cue, level in levels { @channel_level(channel, cue) == level }
  claim every other: Text {
    every cue in 0..levels.size {
      other == channel or @channel_level(other, cue) == (old self).channel_level(other, cue)
    }
  }

  for previous in 0..@cues.size {
    edit set = @cues[previous].levels
    level = set.get(channel) else if @tracking { levels[previous] } else { 0 }
    if level != levels[previous + 1] { set[channel] = levels[previous + 1] }
  }
}
