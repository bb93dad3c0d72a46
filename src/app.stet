// The state of the interface, and what the player can do to it.
import ./club { Member }
import ./commentary { Commentary }
import ./groups { Group }
import ./habits { Habits, Pace, Turn, Waiting }
import ./logbook { Logbook }
import ./orders { Refusal }
import ./ride { Ride }
import ./weather { Sunday }
import ./words

pub table Playback | beat: Duration | seconds_per_beat: Int | symbol: Str {
  slow             | 125ms          | 1                     | "▸"
  normal           | 50ms           | 1                     | "▸▸"
  fast             | 50ms           | 5                     | "▸▸▸"
}

pub type Screen = briefing | road | chart

pub type App {
  pub readonly sunday: Sunday,
  pub readonly ride: Ride,
  pub readonly logbook: Logbook,
  pub readonly habits: Habits,
  commentary: Commentary = Commentary.new(),
  pub readonly remark: Text = "",
  pub readonly screen: Screen = :briefing,
  pub readonly is_paused: Bool = true,
  chosen_playback: Playback = :normal,
  // Why the last key's order was refused.
  pub readonly refusal: Refusal? = none,
  // The rider whose helper the next key is to name.
  pub readonly needs_helper: Member? = none,
  // The rider that the screen follows. With none, it shows the front group.
  pub readonly marked: Size? = none,
  // An order has been accepted since that rider was marked.
  is_marked_for_order: Bool = false,
  // A ride can be started and paused again before its first second.
  has_started: Bool = false,
}
  // The ride waits while the route is showing.
  claim if @screen is :briefing { @is_paused }

pub fn App.new(sunday: Sunday, take agreed: Habits = Habits {}) -> App {
  App { sunday, ride: Ride.new(weather.on(sunday)), logbook: Logbook.new(), habits: agreed }
}

// Moves the ride on by one beat.
pub fn App.play(edit self) {
  claim if old @is_paused { @ride == old @ride }

  // No split or reunion changes who is marked.
  claim @marked == old @marked

  for _ in 0..@playback().seconds_per_beat {
    if @is_moving() { @ride_one_second() }
  }
}

fn App.ride_one_second(edit self) {
  before = @ride
  @ride.step(@habits)
  @logbook.record(before, @ride, @habits.orders)
  if @commentary.remark(before, @ride) is some(line) {
    @remark = "{words.clock(@ride.seconds)}  {line}"
  }

  if @ride.is_over() {
    @screen = :chart
    @needs_helper = none
  }
}

pub fn App.is_moving(self) -> Bool { not @is_paused and not @ride.is_over() }

// A race with a horse would be over in a blink at the normal speed.
pub fn App.playback(self) -> Playback {
  is_racing = @ride.horses.any(horse => horse.is_galloping())
  if is_racing and @chosen_playback is :normal { :slow } else { @chosen_playback }
}

pub fn App.cycle_playback(edit self) {
  @chosen_playback = Playback.all[(Int(@chosen_playback) + 1) % Playback.all.size]
}

pub fn App.shown_group(self) -> Group {
  claim if @marked is some(index) { result.has(index) } else { result == @ride.groups()[0] }

  @ride.groups()[@shown_place()]
}

// Which group is on the screen, counting from the front.
pub fn App.shown_place(self) -> Size {
  index = @marked else return 0
  groups.place_of(@ride.groups(), index)
}

// Marks the last rider of the next group down the road, or goes back to the front after the last.
pub fn App.mark_next_group(edit self) {
  claim identical(self, App { ..old self, marked: @marked, is_marked_for_order: false })

  @marked = @ride.groups().get(@shown_place() + 1)?.last()
  @is_marked_for_order = false
}

// Marks a rider, or goes back to the front if she's marked already.
pub fn App.toggle_mark(edit self, member: Member) {
  claim identical(self, App { ..old self, marked: @marked, is_marked_for_order: false })

  @marked = if @marked == Int(member) { none } else { Int(member) }
  @is_marked_for_order = false
}

pub fn App.toggle_chart(edit self) {
  @screen = if @screen is :chart { :road } else { :chart }
}

// The ride waits while the player reads.
pub fn App.toggle_briefing(edit self) {
  @screen = if @screen is :briefing { :road } else { :briefing }
  @is_paused = true
}

pub fn App.toggle_pause(edit self) {
  // A rider who was only picked for an order would keep the horses out of the picture.
  if @is_marked_for_order and not @has_started { @marked = none }
  @has_started = true
  @is_paused = not @is_paused
  if @screen is :briefing { @screen = :road }
}

pub fn App.change_pace(edit self, step: Int) {
  if Pace.of(@habits.pace + step) is some(pace) { @habits.pace = pace }
}

pub fn App.change_turn(edit self, step: Int) {
  if Turn.all.get(Int(@habits.turn) + step) is some(turn) { @habits.turn = turn }
}

pub fn App.cycle_waiting(edit self) {
  @habits.waiting = Waiting.all[(Int(@habits.waiting) + 1) % Waiting.all.size]
}

fn App.marked_member(self) -> Member { Member.all[@marked else fail Refusal.nobody_marked] }

pub fn App.toggle_excused(edit self) {
  @habits.orders.toggle_excused(@marked_member()) catch why { return @refuse(why) }
  @is_marked_for_order = true
}

// Ends the marked rider's pair, or asks who is to help her if she isn't in one.
pub fn App.toggle_helper(edit self) {
  member = @marked_member() catch why { return @refuse(why) }
  if @habits.orders.is_paired(Int(member)) {
    @habits.orders.end_pair(Int(member))
    @is_marked_for_order = true
  } else {
    @needs_helper = member
  }
}

// Takes the answer to who is to help. With none, the order is canceled.
pub fn App.choose_helper(edit self, chosen: Member?) {
  friend = @needs_helper.take() else return
  helper = chosen else return
  @habits.orders.appoint(helper, friend) catch why { return @refuse(why) }
  @is_marked_for_order = true
}

fn App.refuse(edit self, why: Refusal) { @refusal = why }

pub fn App.forget_refusal(edit self) { @refusal = none }

pub fn App.ride_again(edit self) { self = App.new(@sunday, @habits) }

pub fn App.next_sunday(edit self) { self = App.new(@sunday % weather.sunday_count + 1, @habits) }
