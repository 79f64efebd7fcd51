// The public side of a game: whose turn it is, and how long is left. The narrator is never told who
// holds which role, or what or whether anyone chose, so it has nothing to give away.
import json { Json }
import ./replay { with_cue, with_cues }
import ./roles { Seat, dawn }

pub table Pace | label: Str | turn_seconds: Size | ballot_seconds: Size {
  brisk        | "Brisk"    | 15                 | 6
  steady       | "Steady"   | 25                 | 10
  gentle       | "Gentle"   | 45                 | 15
}

pub type TalkMinutes = Int where 1 <= it <= 10

// The discussion's clock has no place for hours.
const longest_talk_seconds = 59 * 60 + 59

// A new prompt ignores its button for this long. Otherwise a tap that came just too late for one
// player's turn could open the next player's secret.
pub const hold_seconds = 2

// The device goes round three times. A reread is one more look, for one player.
pub type Pass = roles | clues | reread | ballots

// Saved games have always called a reread this.
pub Pass is Json { reread as "reminder" }

pub type Stage =
  | opening
  | handoff(Pass)
  | turn(Pass)
  | nightfall
  | morning
  | discussion
  | ballots_in
  | revealed

// Everything that the narrator hears. Each of these happens in plain view of the whole table.
pub type Cue =
  | proceed
  | tick
  | pause
  | resume
  | come_back_later
  | another_go
  | reread(Seat)
  | add_minute

pub type Narrator {
  pub readonly player_count: Size,
  pub readonly pace: Pace,
  // The discussion's length as the host set it, which an older save doesn't have.
  pub readonly talk_minutes: TalkMinutes? = none,
  // Whether a turn for clues has a second page, which tells the player what to say.
  pub readonly has_scripts: Bool = false,
  pub readonly stage: Stage = :opening,
  // The players who haven't finished their turn in this pass. The first has the device.
  pub readonly waiting: List<Seat> = [],
  // What's left of a private turn, of the night, or of a prompt's hold.
  pub readonly seconds_left: Size = 0,
  pub readonly talk_seconds_left: Size,
  pub readonly is_paused: Bool = false,
  // Whether the discussion was paused when the latest reread was asked for.
  was_talk_paused: Bool = false,
  // The player who has just had a turn to pick or vote, and is being offered another go.
  // Only `end_turn` makes an offer, and only `enter` takes one away.
  pub readonly offered_to: Seat? = none,
  // The players who have been given their extra go in this pass.
  pub readonly had_extra_go: List<Seat> = [],
}
  claim @player_count > 0 and @waiting.all(seat => seat < @player_count)
  claim (@stage is :handoff(_) | :turn(_)) == (@waiting.size > 0)
  claim if @stage is :handoff(:reread) | :turn(:reread) { @waiting.size == 1 }
  claim @waiting.size <= @player_count and @had_extra_go.size <= @player_count
  // allow(slow-guard): a table has at most eight players.
  claim every at, seat in @had_extra_go {
    seat < @player_count and every earlier in 0..at { @had_extra_go[earlier] != seat }
  }
  claim if @offered_to is some(seat) {
    seat < @player_count
      and @waiting.size < @player_count
      and not @had_extra_go.has(seat)
      and @stage is :handoff(:roles | :ballots) | :nightfall | :ballots_in
  }

pub Narrator is Json

pub fn Narrator.new(
  player_count: Size,
  pace: Pace,
  talk_minutes: TalkMinutes,
  has_scripts: Bool = false,
) -> Narrator {
  require player_count > 0
  claim result.stage == :opening and result.player_count == player_count and result.pace == pace
  claim result.talk_minutes == talk_minutes and result.talk_seconds_left == talk_minutes * 60
  claim result.has_scripts == has_scripts

  Narrator { player_count, pace, talk_minutes, has_scripts, talk_seconds_left: talk_minutes * 60 }
}

pub fn Narrator.turn_seconds(self, pass: Pass) -> Size {
  claim result
    == if pass == :ballots {
      @pace.ballot_seconds
    } else {
      @pace.turn_seconds * (if @has_scripts and pass != :roles { 2 } else { 1 })
    }

  match pass {
    :ballots => @pace.ballot_seconds
    :clues | :reread if @has_scripts => 2 * @pace.turn_seconds
    else => @pace.turn_seconds
  }
}

// The page goes by the clock alone, so it turns at the same moment for every role, and a pause or a
// reload comes back to it.
pub fn Narrator.is_on_second_page(self) -> Bool {
  claim result
    == (@has_scripts
      and @stage is :turn(pass)
      and pass is :clues | :reread
      and 2 * @seconds_left <= @turn_seconds(pass))

  @has_scripts and @stage is :turn(:clues | :reread) and @seconds_left <= @pace.turn_seconds
}

// The player who has the device, or who should be given it.
pub fn Narrator.holder(self) -> Seat? { @waiting.first() }

pub fn Narrator.has_clock(self) -> Bool { @seconds_left > 0 or @stage == :discussion }

// Whether a prompt's buttons, the offer among them, are still waiting out its hold. The night has
// no hold of its own, so there it goes by the night's clock.
pub fn Narrator.is_held(self) -> Bool {
  claim result == if @stage == :nightfall { 10 - @seconds_left < 2 } else { @seconds_left != 0 }

  @seconds_left > if @stage == :nightfall { dawn - hold_seconds } else { 0 }
}

// How far the game has got. It never goes back, so a pick can't change after a clue is read.
pub table chapter(stage: Stage) -> Int {
  :opening                                        => 0
  :handoff(:roles) or :turn(:roles) or :nightfall => 1
  :handoff(:clues) or :turn(:clues)               => 2
  :morning or :discussion or :handoff(:reread) or :turn(:reread) => 3
  :handoff(:ballots) or :turn(:ballots) or :ballots_in => 4
  :revealed                                       => 5
}

// Which stage may come straight after which, unless someone is given another go.
spec fn may_follow(from: Stage, to: Stage) -> Bool {
  match to {
    :opening => false
    :handoff(:roles) => from is :opening | :turn(:roles)
    :nightfall => from == :turn(:roles)
    :handoff(:clues) => from is :nightfall | :turn(:clues)
    :morning => from is :turn(:clues | :reread)
    :discussion => from is :morning | :handoff(:reread)
    :handoff(:reread) => from == :discussion
    :handoff(:ballots) => from is :discussion | :turn(:ballots)
    :ballots_in => from == :turn(:ballots)
    :revealed => from == :ballots_in
    :turn(pass) => from == :handoff(pass)
  }
}

// Every change to the narrator is made here, so these claims are the rules of the public side.
pub fn Narrator.hear(edit self, cue: Cue) {
  spec is_tick = cue == :tick and not old @is_paused
  spec is_extra_go = cue == :another_go and old @offered_to is not none and not old @is_held()
  spec was_talking = old @stage == :discussion

  // --- The order of the game ---

  // The host's choices never change.
  claim @player_count == old @player_count and @pace == old @pace
  claim @talk_minutes == old @talk_minutes and @has_scripts == old @has_scripts

  // No pass is skipped, repeated or mixed with another. So no clue is read until every pick is in,
  // and the truth comes out only after everyone's ballot.
  claim @stage == old @stage or may_follow(old @stage, @stage) or is_extra_go
  claim chapter(@stage) >= chapter(old @stage)

  // --- The line of players ---

  // Nobody is left out: a pass starts with everyone waiting, and only their own turn ends that.
  claim if @stage is :handoff(pass) and pass != :reread and (old @waiting).is_empty() {
    is_extra_go
      or (@waiting.size == @player_count
        and every seat in 0..@player_count { @waiting[seat] == seat })
  }

  claim if old @stage != :handoff(:reread) {
    every seat in old @waiting {
      @waiting.has(seat) or (old @stage is :turn(_) and seat == old @holder())
    }
  }

  // A turn takes its player out of the line, and only an extra go puts anyone back.
  claim if old @stage is :turn(_) and @stage != old @stage { @waiting == (old @waiting)[1..] }
  claim if not (old @waiting).is_empty() and not is_extra_go {
    @waiting.size <= (old @waiting).size
  }

  // --- Turns ---

  // A turn opens only for the player who was called, at a press of the button after its hold.
  claim if @stage is :turn(pass) and @stage != old @stage {
    cue == :proceed
      and old @stage == :handoff(pass)
      and old @seconds_left == 0
      and @waiting == old @waiting
  }

  // Every turn of a pass starts with the same time.
  claim if @stage is :turn(pass) and @stage != old @stage { @seconds_left == @turn_seconds(pass) }

  // Only the clock ends a turn, so nobody can be quicker or slower than the others.
  claim if old @stage is :turn(_) {
    if is_tick and old @seconds_left <= 1 {
      @stage is not :turn(_)
    } else {
      @stage == old @stage
        and @waiting == old @waiting
        and @seconds_left == old @seconds_left - (if is_tick { 1 } else { 0 })
    }
  }

  // A pause always covers a turn, and nothing but resuming uncovers it.
  claim if old @stage is :turn(_) {
    @is_paused == (cue == :pause or (old @is_paused and cue != :resume))
  }

  // --- Holds, and the night ---

  // A new prompt is held, so a tap that's up to two seconds late can't open the next secret.
  claim if @stage is :handoff(_) and not (@stage == old @stage and @waiting == old @waiting) {
    @seconds_left >= 2
  }

  claim if @stage is :handoff(_) and old @stage is :handoff(_) {
    @seconds_left >= min(2, old @seconds_left - (if cue == :tick { 1 } else { 0 }))
  }

  // The night always starts from its first hour, and the last ballot is followed by a hold.
  claim if @stage is :nightfall | :ballots_in {
    @seconds_left
      == if @stage == old @stage {
        max(old @seconds_left - (if is_tick { 1 } else { 0 }), 0)
      } else {
        if @stage == :nightfall { 10 } else { 2 }
      }
  }

  // --- The discussion ---

  // The discussion's time goes a second for each tick, and only while the table is talking.
  claim @talk_seconds_left == match cue {
    :tick if was_talking and is_tick => max(old @talk_seconds_left - 1, 0)
    :add_minute if was_talking => min(old @talk_seconds_left + 60, 3599)
    else => old @talk_seconds_left
  }

  // The vote starts when that time is up or the table asks for it, and at no other time.
  claim if was_talking {
    (@stage == :handoff(:ballots))
      == ((is_tick and @talk_seconds_left == 0) or (cue == :proceed and old @seconds_left == 0))
  }

  // A pause stops it, and only resuming starts it again.
  claim if was_talking and @stage == :discussion {
    @is_paused == (cue == :pause or (old @is_paused and cue != :resume))
  }

  // A reread is for the player who asked, and nobody else.
  claim if was_talking and @stage == :handoff(:reread) {
    cue is :reread(seat) and @waiting == [seat]
  }

  // --- Extra goes ---

  // One is offered after every turn to pick or vote, unless that was already an extra go. The
  // offer stands until it's taken or the stage changes, however many players are put off.
  claim @offered_to
    == if old @stage is :turn(:roles | :ballots) and @stage != old @stage {
      player = (old @waiting)[0]
      if (old @had_extra_go).has(player) { none } else { some(player) }
    } else {
      if @stage == old @stage and not is_extra_go { old @offered_to } else { none }
    }

  // An extra go is for the player who was offered it, in the same pass, and ahead of the others.
  claim if is_extra_go and old @offered_to is some(seat) {
    @stage == :handoff(if chapter(old @stage) == 1 { Pass.roles } else { :ballots })
      and chapter(@stage) == chapter(old @stage)
      and @waiting == [seat] + old @waiting
  }

  claim if cue == :another_go and not is_extra_go { self == old self }

  // Who has had an extra go is remembered for the whole pass, and the next pass starts afresh.
  claim @had_extra_go
    == if is_extra_go and old @offered_to is some(seat) {
      old @had_extra_go + [seat]
    } else {
      if @stage is :handoff(_) and chapter(@stage) > chapter(old @stage) {
        []
      } else {
        old @had_extra_go
      }
    }

  // --- What it does ---

  match cue {
    :pause => @is_paused = @stage is :turn(_) | :discussion
    :resume => @is_paused = false
    :tick => if not @is_paused { @count_down() }
    :proceed => if not @is_held() { @proceed() }
    :come_back_later => @put_off_turn()
    :another_go => if not @is_held() { @give_extra_go() }
    :reread(seat) => if @stage == :discussion and seat < @player_count {
      @was_talk_paused = @is_paused
      @call(:reread, [seat])
    }
    :add_minute => if @stage == :discussion {
      @talk_seconds_left = min(@talk_seconds_left + 60, longest_talk_seconds)
    }
  }
}

fn Narrator.count_down(edit self) {
  if @stage == :discussion {
    if @talk_seconds_left > 0 { @talk_seconds_left -= 1 }
    if @talk_seconds_left == 0 { @start_pass(:ballots) }
    return
  }

  if @seconds_left > 0 { @seconds_left -= 1 }
  if @seconds_left > 0 { return }
  match @stage {
    :turn(pass) => @end_turn(pass)
    :nightfall => @start_pass(:clues)
    else => {}
  }
}

fn Narrator.proceed(edit self) {
  match @stage {
    :opening => @start_pass(:roles)
    :handoff(pass) => @enter(:turn(pass), @turn_seconds(pass), copy @waiting)
    :morning => @enter(:discussion, 0)
    :discussion => @start_pass(:ballots)
    :ballots_in => @enter(:revealed, 0)
    :turn(_) | :nightfall | :revealed => {}
  }
}

// Sends the next player to the back of the line, or calls off a reread.
fn Narrator.put_off_turn(edit self) {
  :handoff(pass) = @stage else return
  if pass == :reread {
    @enter(:discussion, 0)
    @is_paused = @was_talk_paused
  } else {
    // The stage isn't entered again, so any offer stands.
    @waiting = @waiting[1..] + [@waiting[0]]
    @seconds_left = hold_seconds
  }
}

fn Narrator.give_extra_go(edit self) {
  seat = copy @offered_to else return
  pass = if @stage is :handoff(:roles) | :nightfall { Pass.roles } else { :ballots }
  @call(pass, [seat] + @waiting)
  @had_extra_go.push(seat)

  // Nobody is listed twice, so the list can't outgrow the table.
  proof pigeonhole_in_range(@had_extra_go, it => it, 0, @player_count)
}

// Moves on to the next prompt, which may offer this player another go.
fn Narrator.end_turn(edit self, pass: Pass) {
  proved require @stage == :turn(pass)

  seat = @waiting[0]
  has_go_left = pass is :roles | :ballots and not @had_extra_go.has(seat)
  match pass {
    _ if @waiting.size > 1 => @call(pass, @waiting[1..])
    // The night takes a second for every hour, whether or not anyone wakes in it.
    :roles => @enter(:nightfall, dawn)
    :clues | :reread => @enter(:morning, hold_seconds)
    :ballots => @enter(:ballots_in, hold_seconds)
  }

  if has_go_left { @offered_to = seat }
}

fn Narrator.start_pass(edit self, pass: Pass) {
  proved require pass != :reread

  @had_extra_go = []
  @call(pass, List.filled_by(@player_count, seat => seat))
}

fn Narrator.call(edit self, pass: Pass, take waiting: List<Seat>) {
  proved require 0 < waiting.size <= @player_count and waiting.all(seat => seat < @player_count)
  proved require if pass == :reread { waiting.size == 1 }

  @enter(:handoff(pass), hold_seconds, waiting)
}

// Starts a stage afresh, with no pause and no offer.
fn Narrator.enter(edit self, stage: Stage, seconds: Size, take waiting: List<Seat> = []) {
  proved require waiting.size <= @player_count and waiting.all(seat => seat < @player_count)
  proved require (stage is :handoff(_) | :turn(_)) == (waiting.size > 0)
  proved require if stage is :handoff(:reread) | :turn(:reread) { waiting.size == 1 }

  @stage = stage
  @waiting = waiting
  @seconds_left = seconds
  @is_paused = false
  @offered_to = none
}

// A reread that's called off leaves the discussion as it was, paused or not, even if time has
// passed or the page was reloaded meanwhile.
pub proof fn never_mind_changes_nothing(talking: Narrator, seat: Seat, meanwhile: [Cue]) {
  require talking.stage == :discussion and seat < talking.player_count
  require meanwhile.all(cue => cue is not :proceed | :come_back_later)

  spec asking = with_cues(with_cue(talking, :reread(seat)), meanwhile)
  spec back = with_cue(asking, :come_back_later)
  claim asking.stage == :handoff(:reread) and back.stage == :discussion
  claim back.is_paused == talking.is_paused and back.talk_seconds_left == talking.talk_seconds_left

  if meanwhile.size > 0 {
    never_mind_changes_nothing(talking, seat, meanwhile[..meanwhile.size - 1])
  }
}
