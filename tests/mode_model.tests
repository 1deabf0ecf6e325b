// Compares the driver, slot by slot, with a plain model of the two modes that counts their time
// down.

import ../simulator { Cable }
import ../smoke_loop { Mode, Status, max_mode_slots }
import ../wire { Address, Line, Request }
import ./history { Dust, Job, Pause, Shift, ShortPeriod, SmallSize, Trial }
import ./rig { Rig }

data Model {
  mode: Mode = :in_service,
  slots_left: Int = 0,
  slots_in_service: Int = 0,
  has_notice: Bool = false,
  is_in_alarm: Bool = false,
  was_fire_level: Bool = false,
  last_read_in: Mode = :in_service,
}

fn Model.end_mode(edit self) {
  if @mode == :under_test(:waiting) { @has_notice = true }
  @mode = :in_service
  @slots_left = 0
}

fn Model.ask_for(edit self, mode: Mode, slots: Int) {
  is_same = @mode == mode or (@mode == :under_test(:passed) and mode == :under_test(:waiting))
  if not is_same {
    @end_mode()
    @mode = mode
  }

  @slots_left = slots
  @slots_in_service = 0
}

fn Model.read(edit self, is_fire_level: Bool) {
  @was_fire_level = is_fire_level
  @last_read_in = @mode
  if not is_fire_level { return }
  match @mode {
    :in_service => @is_in_alarm = true
    :out_of_service => {}
    :under_test(_) => {
      @mode = :under_test(:passed)
      @has_notice = false
    }
  }
}

fn Model.count_slot(edit self) {
  if @mode == :in_service {
    @slots_in_service += 1
  } else {
    @slots_left -= 1
    if @slots_left == 0 { @end_mode() }
  }
}

fn Model.holds_smoke_back(self, status: Status) -> Bool {
  @mode != :in_service and status.contact == :answering and not @is_in_alarm and @was_fire_level
}

fn Model.was_lost_in_smoke(self, status: Status) -> Bool {
  status.contact == :unreachable
    and not @is_in_alarm
    and @was_fire_level
    and @last_read_in != :in_service
}

// The models are in cable order.
data Pair { trial: Trial, models: List<Model> }

fn Pair.work(edit self, job: Job) {
  // A wait would run its slots unwatched.
  if job is :mishap(:wait(passes)) { return @run(passes * 2 * @trial.size) }
  @trial.work(job)
  match job {
    :take_out(address, time) => {
      @models[@trial.room_at(address) - 1].ask_for(:out_of_service, time else max_mode_slots)
    }
    :walk_test(address, time) => {
      @models[@trial.room_at(address) - 1].ask_for(:under_test(:waiting), time else max_mode_slots)
    }
    :put_back(address) => @models[@trial.room_at(address) - 1].end_mode()
    :mishap(:reset) => for edit model in @models { model.is_in_alarm = false }
    :mishap(:reset_room(address)) => @models[@trial.room_at(address) - 1].is_in_alarm = false
    :mishap(_) | :fill_with_smoke(_) | :air(_) => {}
  }
}

// Runs one slot, and returns the checked reading that it brought.
fn Rig.step_and_read(edit self) -> (Address, u8)? {
  with Line = edit @ring {
    earlier = Line.exchange.calls.size
    @driver.step()
    call = try Line.exchange.calls.get(earlier)
    request = Request.from_frame(call.args.frame) else panic("the driver sent a damaged frame")
    currents = call.result else panic("the exchange didn't return")
    (request.to, try wire.reading_in(currents.pulses(), request.to))
  }
}

fn Pair.run(edit self, slots: Int) {
  for _ in 0..slots {
    before = @trial.rig.driver.statuses()
    if @trial.rig.step_and_read() is some((address, reading)) {
      @models[address - 1].read(reading >= 65 + before[address - 1].correction)
    }

    for index, status in @trial.rig.driver.statuses() {
      if status.correction > before[index].correction {
        expect @models[index].slots_in_service >= @trial.rig.driver.dust_period
      }
    }

    for edit model in @models { model.count_slot() }
    @expect_same_statuses()
  }
}

fn Pair.expect_same_statuses(self) {
  for index, status in @trial.rig.driver.statuses() {
    model = @models[index]
    expect status.mode == model.mode and status.slots_left == model.slots_left
    expect status.is_in_alarm == model.is_in_alarm and status.has_missed_test == model.has_notice
    expect status.is_smoke_held_back == model.holds_smoke_back(status)
    expect status.is_unreachable_after_smoke == model.was_lost_in_smoke(status)
  }
}

fn Pair.expect_same_report(self) {
  var held = List<Text>(), out = List<Text>(), tested = List<Text>(), notices = List<Text>()
  var lost = List<Text>()
  for index, model in @models {
    room = "{101 + index}"
    minutes = (model.slots_left + 5999) / 6000
    if model.holds_smoke_back(@trial.rig.driver.status(index + 1)) { held.push(room) }
    if model.was_lost_in_smoke(@trial.rig.driver.status(index + 1)) { lost.push(room) }
    if model.has_notice { notices.push(room) }
    match model.mode {
      :in_service => {}
      :out_of_service => out.push("{room} ({minutes} min)")
      :under_test(:waiting) => tested.push("{room} (waiting, {minutes} min)")
      :under_test(:passed) => tested.push("{room} (passed, {minutes} min)")
    }
  }

  @expect_line("Smoke, alarm held back", held)
  @expect_line("Smoke, then unreachable", lost)
  @expect_line("Out of service", out)
  @expect_line("Under test", tested)
  @expect_line("Test not passed", notices)
}

fn Pair.expect_line(self, heading: Str, entries: [Text]) {
  line = @trial.rig.line(heading)
  expect if entries.is_empty() { line is none } else { line == "{heading}: {entries.join(", ")}" }
}

test "through any shift, each room's mode, alarm, notice and lines are the model's" (
  size: SmallSize,
  dust_period: ShortPeriod,
  dust: Dust,
  shift: Shift,
) {
  set_time_limit(120s)
  var pair = Pair { trial: Trial(size, dust_period), models: List.filled(size, Model {}) }
  pair.trial.apply(:dust_everywhere(dust % 40))
  for (job, pause) in shift {
    pair.work(job)
    pair.expect_same_statuses()
    pair.expect_same_report()
    pair.run(pause)
    pair.expect_same_report()
  }
}

// The test runner keeps every exchange for the model to read, and has no room for two whole shifts.
type ShortShift = List<(Job, Pause)> where it.size <= 6

test "however smoky rooms go quiet and come back during a shift, the lines are the model's" (
  size: SmallSize,
  before: ShortShift,
  during: ShortShift,
) {
  set_time_limit(120s)
  var pair = Pair { trial: Trial(size), models: List.filled(size, Model {}) }
  for room in 1..=size { pair.work(:fill_with_smoke(room)) }
  for (shift, cable) in [(before, Cable.broken), (during, Cable.sound)] {
    for (job, pause) in shift {
      pair.work(job)
      pair.run(pause)
      pair.expect_same_report()
    }

    // This cuts every room off, or joins the ring up again.
    for stretch in [0, Int(size)] { pair.work(:mishap(:cable(stretch, cable))) }
    pair.run(pair.trial.rig.driver.silence_limit() + 1)
    pair.expect_same_report()
    pair.work(:mishap(:reset))
    pair.expect_same_report()
  }
}
