// Generated work for the tests to do, and a plain model of what it should leave.
import system { FakeDisk }
import extra/tui { Event, Key }
import ./app { Draft }
import ./exercises { Exercise }
import ./note { Note }
import ./samples { every_note }
import ./window { Window, backspace, delete, down, left, right, up }

with Fs, Disk, FileInfo, FileControl = FakeDisk.new()

pub type Step =
  | write(Note)
  | abandon(Draft)
  | across(Bool)
  | along(Bool)
  | turn(Bool)
  | switch_level
  | transpose
  | erase
  | erase_back

pub type Steps = List<Step> where it.size <= 30

pub fn keys_of(draft: Draft?) -> Text {
  match draft {
    some(:valid(spelling)) => "{spelling}"
    some(:spoiled(spelling)) => "{spelling}x"
    none => ""
  }
}

pub fn press(edit window: Window, step: Step) {
  window.session.send_keys(match step {
    :write(sung) => "{sung}".lower_ascii()
    :abandon(draft) => keys_of(draft)
    :across(is_right) => if is_right { right } else { left }
    :along(is_up) => if is_up { up } else { down }
    :turn(is_next) => if is_next { "n" } else { "p" }
    :switch_level => "r"
    :transpose => "t"
    :erase => delete
    :erase_back => backspace
  })

  // With the draft dropped, the digit has nothing to finish.
  if step is :abandon(_) {
    window.session.send_event(:key(:escape, :plain))
    window.session.send_keys("4")
  }
}

// Keys and pastes that do something in a window with room.
pub const usual_events: List<Event> = "abcG#345snpyqrt".char_list()
    .map(char => Event.key(:char(char), :plain))
  + [Key.enter, :tab, :backspace, :delete, :escape, :left, :right, :up, :down].map(
    key => Event.key(key, :plain)
  )
  + [Event.key(:char('h'), :ctrl), :paste("c4"), :paste("y")]

// The README's table of keys. `place` counts an exercise's upper notes in the order of typing.
type Model {
  notes: Map<(Int, Int), Note> = Map(),
  strict: Set<Int> = Set(),
  transposed: Set<Int> = Set(),
  page: Int = 0,
  place: Int = 0,
}

fn Model.apply(edit self, step: Step) {
  places = 3 * Exercise.all[@page].chords.words().count()
  match step {
    :write(sung) => {
      @notes[(@page, @place)] = sung
      if @place + 1 < places { @place += 1 }
    }
    :abandon(_) => {}
    :across(true) => if @place + 3 < places { @place += 3 }
    :across(false) => if @place >= 3 { @place -= 3 }
    :along(true) => if @place % 3 != 2 { @place += 1 }
    :along(false) => if @place % 3 != 0 { @place -= 1 }
    :turn(is_next) => (@page, @place) = ((@page + if is_next { 1 } else { 7 }) % 8, 0)
    :switch_level => if @strict.has(@page) {
      _ = @strict.swap_remove(@page)
    } else if @page != 7 and not (@page == 5 and @transposed.has(@page)) {
      @strict.add(@page)
    }
    :transpose => @transpose()
    :erase => _ = @notes.swap_remove((@page, @place))
    :erase_back => {
      if @place > 0 and not @notes.has((@page, @place)) { @place -= 1 }
      @apply(:erase)
    }
  }
}

fn Model.transpose(edit self) {
  if @page == 7 or (@page == 5 and @strict.has(@page)) { return }
  is_up = not @transposed.has(@page)
  var notes = copy @notes
  for (page, place), sung in @notes {
    if page != @page { continue }
    notes[(page, place)] = every_note.first_where(other => {
      (low, high) = if is_up { (sung, other) } else { (other, sung) }
      high.is_step_above(low, 2)
    }) else return
  }

  @notes = notes
  if is_up { @transposed.add(@page) } else { _ = @transposed.swap_remove(@page) }
}

test "any keys leave every exercise with the notes, the level and the key that a plain model has" (
  steps: Steps,
) {
  var window = Window(), model = Model {}
  for step in steps {
    press(edit window, step)
    model.apply(step)
  }

  _ = window.draw()
  state = window.state
  expect (state.page, 3 * state.cursor.at + Int(state.cursor.upper)) == (model.page, model.place)
  for page, work in state.sheets {
    expect work.exercise == Exercise.all[page]
    expect (work.level is :strict(_)) == model.strict.has(page)
    expect (work.transposition is :transposed) == model.transposed.has(page)
    for at, column in work.columns {
      for position, sung in [column.voicing.tenor, column.voicing.alto, column.voicing.soprano] {
        expect sung == model.notes.get((page, 3 * at + position))
      }
    }
  }
}
