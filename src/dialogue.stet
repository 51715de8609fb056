// What the player may type, and what the game says back.
must only panic explicitly

import ./detector { Dial, highest_dial, lowest_dial }
import ./game { Game, Verdict }
import ./signal { Kilohertz }
import ./species { Species }
import ./trace { kilohertz }

const nudge = 10_000  // The width of the band, so that a series of nudges misses nothing.

pub type Request = listen(Dial) | off_the_dial | guess(Species) | guide | help | quit | unknown

// Works out what a line asks for, when the dial is at `dial`.
pub fn parse(line: Str, dial: Dial) -> Request {
  text = line.trim().lower_ascii()
  match text {
    "" => :listen(dial)
    "+" => :listen(min(dial + nudge, highest_dial))
    "-" => :listen(max(dial - nudge, lowest_dial))
    "guide" => :guide
    "help" | "?" => :help
    "quit" | "q" => :quit
    else => if species.named(text) is some(bat) { :guess(bat) } else { parse_frequency(text) }
  }
}

fn parse_frequency(text: Str) -> Request {
  frequency = Kilohertz.read(text.trim_suffix("khz").trim()) else return :unknown
  if Dial.of(frequency.units) is some(dial) { :listen(dial) } else { :off_the_dial }
}

pub fn welcome(seed: Int) -> Text {
  """
    Dusk falls on the meadow, on night {seed}.
    Three kinds of bat are hunting, and you have {game.dusk_seconds} seconds of light to find them.
    Three wrong names end the night.

    {guide()}
    {help}

    """
}

pub const help = """
    42      turn the dial to 42 kHz, and hear 43 to 53 kHz for two seconds
    + or -  turn it up or down by 10 kHz, and listen
    Enter   listen again
    pip     name a hunter: {game.hunter_points} points if it's out, and -{game.miss_penalty} if it isn't
    guide   show the field guide again
    quit    go home

  """

pub const off_the_dial = "The dial runs from {lowest_dial / 1000} to {highest_dial / 1000} kHz.\n"
pub const unknown = "That isn't a frequency or a bat in the guide. Type help for the choices.\n"
pub const too_dark = "It's too dark to listen any more. Name the hunters, or quit.\n"

pub fn guide() -> Text {
  var text = "  Bat             kHz       Look for\n"
  for bat in Species.all {
    sweep = if bat.from == bat.to { "{bat.to}" } else { "{bat.from} to {bat.to}" }
    text.add("  {bat.title().pad_end(16)}{sweep.pad_end(10)}{bat.field_mark()}\n")
  }

  text + "  Any of them may break into a solid smear. That's a feeding buzz.\n"
}

pub fn prompt(night: Game, dial: Dial) -> Text {
  tally = "{night.found.size} named, {night.missed.size} wrong"
  "[{kilohertz(dial)} kHz, {night.seconds_left()} s left, {tally}] "
}

pub fn reply(verdict: Verdict, bat: Species) -> Text {
  match verdict {
    :right => "Yes! A {bat.title()} flickers past, against the last of the light.\n"
    :wrong => "No, there's no {bat.title()} here tonight.\n"
    :repeated => "You've already tried the {bat.title()}.\n"
  }
}

pub fn farewell(night: Game) -> Text {
  var text = "\nTonight's hunters:\n"
  for bat in night.hunters {
    outcome = if night.found.has(bat) { "named" } else { "got away" }
    text.add("  {bat.title().pad_end(16)}{outcome}\n")
  }

  if night.is_won() {
    text.add("You named them all with {night.seconds_left()} seconds of light left, ")
    text.add("at {game.second_points} points a second.\n")
  }

  text + "Score: {night.score()}\n"
}
