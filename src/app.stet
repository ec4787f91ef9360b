// The state of the interface, and what the student can do to it. There are no ports here.
import ./exercises { Exercise }
import ./note { Letter, Note, Octave, Spelling }
import ./sheet { Sheet }
import ./voice { Column, Upper }
import ./wording

pub data Cursor { at: Size = 0, upper: Upper = :tenor }

// A note that's being typed, which still lacks its octave. A spoiled one has been given a sign that
// no note has, and only keeps its earlier spelling to show it.
pub type Draft = valid(Spelling) | spoiled(Spelling)

// Other modules read these fields, and change them through the methods below.
pub data App {
  // One for each exercise, so that turning to another loses nothing.
  sheets: List<Sheet>,
  page: Size = 0,
  cursor: Cursor = Cursor {},
  draft: Draft? = none,
  // A reply to the last key.
  notice: Text = "",
  // The answers that have been written to a file during this run. Their chords and bass tell one
  // key from the other.
  saved: List<List<Column>> = [],
  // Whether Tab has swapped the panel from rules 7 to 12 to the others.
  is_panel_swapped: Bool = false,
  is_confirming_quit: Bool = false,
}

pub fn App.new() -> App {
  App { sheets: Exercise.all.map(exercise => Sheet.new(exercise)) }
}

pub fn App.sheet(self) -> read Sheet { @sheets[@page] }

pub fn App.is_saved(self, work: Sheet) -> Bool { @saved.has(work.columns) }

pub fn App.has_unsaved_notes(self) -> Bool {
  @sheets.any(work => work.notes_written() > 0 and not @is_saved(work))
}

// Records that the open exercise has been written to this file.
pub fn App.mark_saved(edit self, name: Str) {
  @saved.push(@sheet().columns)
  @notice = wording.saved_as(name)
}

pub fn App.set_notice(edit self, take text: Text) { @notice = text }

pub fn App.clear_notice(edit self) { @notice.clear() }

pub fn App.ask_to_quit(edit self) { @is_confirming_quit = true }

pub fn App.cancel_quit(edit self) { @is_confirming_quit = false }

// A letter starts a note afresh, except that b and B are taken for signs while there's a draft.
pub fn App.type_char(edit self, char: Char) {
  // A digit writes a valid draft at the cursor. Nothing else changes a note.
  claim if (old self).draft is some(:valid(spelling)) and char.to_digit(10) is some(digit) {
    has_written(self, old self, (old self).cursor, [Note { spelling, octave: Octave(digit) }])
  } else {
    @sheets == old @sheets
  }

  // No key but a space is ever left out of a valid draft, and nothing else gets into one.
  claim if @draft is some(:valid(spelling)) { is_typed(spelling, old @draft, char) }

  if @draft is some(draft) and char is not ' ' | 'a' | 'c'..='g' | 'A' | 'C'..='G' {
    if char.to_digit(10) is some(digit) { return @finish_draft(draft, Octave(digit)) }
    return @add_sign(draft, char)
  }

  if Letter.from_name("{char.lower_ascii()}") is some(letter) {
    @draft = :valid(Spelling { letter })
  } else if not char.is_space() or @draft is not none {
    @notice = wording.typing_help
  }
}

fn App.add_sign(edit self, draft: Draft, sign: Char) {
  match draft {
    :valid(spelling) if spelling.with_sign(sign) is some(signed) => @draft = :valid(signed)
    :valid(spelling) | :spoiled(spelling) => {
      @draft = :spoiled(spelling)
      @notice = wording.sign_help
    }
  }
}

fn App.finish_draft(edit self, draft: Draft, octave: Octave) {
  match draft {
    :valid(spelling) => @enter(Note { spelling, octave })
    :spoiled(_) => {
      @draft = none
      @notice = wording.sign_help
    }
  }
}

pub fn App.drop_draft(edit self) { @draft = none }

// Writes the notes from the cursor as typing them would, but only if there's room for them all.
pub fn App.paste(edit self, notes: [Note]) {
  claim @page == old @page

  claim if typing_order(old @cursor) + notes.size <= 3 * (old self).sheet().columns.size {
    has_written(self, old self, old @cursor, notes.map(sung => some(sung)))
  } else {
    identical(self, App { ..old self, notice: @notice })
  }

  room = @room()
  if notes.size > room {
    @notice = wording.no_room_to_paste(notes.size, room)
    return
  }

  for index, sung in notes {
    invariant @page == old @page
    invariant has_written(self, old self, old @cursor, notes[..index].map(done => some(done)))
    invariant if index < notes.size { typing_order(@cursor) == typing_order(old @cursor) + index }

    @enter(sung)
  }
}

// The number of places from the cursor to the end of the exercise, counting the cursor's own.
fn App.room(self) -> Int {
  3 * (@sheet().columns.size - @cursor.at) - Int(@cursor.upper)
}

// The cursor goes up through a chord, and then on to the next.
fn App.enter(edit self, sung: Note) {
  claim @page == old @page and has_written(self, old self, old @cursor, [sung])
  claim if (old self).room() > 1 { typing_order(@cursor) == typing_order(old @cursor) + 1 }

  @write(sung)
  if @cursor.upper is not :soprano {
    @move_cursor(voices: 1)
  } else {
    @move_cursor(chords: 1, voices: -2)
  }
}

fn App.write(edit self, sung: Note?) { @sheets[@page].write(@cursor.at, @cursor.upper, sung) }

// Drops the draft, or else the note at the cursor.
pub fn App.erase(edit self) {
  claim if old @draft is none {
    has_written(self, old self, @cursor, [none])
  } else {
    @sheets == old @sheets
  }

  claim @cursor == old @cursor

  if @draft.take() is none { @write(none) }
}

// Like `erase`, but on an empty place it first steps back in the order of typing.
pub fn App.erase_back(edit self) {
  claim if old @draft is none {
    has_written(self, old self, @cursor, [none])
  } else {
    @sheets == old @sheets
  }

  // It never passes over a written note, or reaches further than one place back.
  claim @cursor == old @cursor
    or ((old self).note_at_cursor() is none
      and typing_order(@cursor) == typing_order(old @cursor) - 1)

  if @draft is none and @note_at_cursor() is none {
    if @cursor.upper is not :tenor {
      @move_cursor(voices: -1)
    } else {
      @move_cursor(chords: -1, voices: 2)
    }
  }

  @erase()
}

fn App.note_at_cursor(self) -> Note? {
  @sheet().columns[@cursor.at].voicing.note(@cursor.upper.voice)
}

// Drops the draft. The cursor stays where it is if the move would take it off the sheet.
pub fn App.move_cursor(edit self, chords: Int = 0, voices: Int = 0) {
  claim @sheets == old @sheets

  @draft = none
  at = @cursor.at + chords
  upper = Upper.all.get(Int(@cursor.upper) + voices) else return
  if 0 <= at < @sheet().columns.size { @cursor = Cursor { at, upper } }
}

// The last exercise is followed by the first.
pub fn App.turn_page(edit self, pages: Int) {
  claim @sheets == old @sheets

  @page = (@page + pages).floor_mod(@sheets.size)
  @cursor = Cursor {}
  @draft = none
  @is_panel_swapped = false
}

pub fn App.swap_panel(edit self) { @is_panel_swapped = not @is_panel_swapped }

pub fn App.switch_level(edit self) {
  // No note changes, whether it's written or half typed, and no other exercise's level does.
  claim @page == old @page and @cursor == old @cursor and @draft == old @draft
  claim keeps_other_exercises(self, old self)
  claim @sheet().columns == (old self).sheet().columns
    and @sheet().transposition == (old self).sheet().transposition

  @is_panel_swapped = false
  @sheets[@page].switch_level() catch refusal { @notice = wording.no_strict_solution(refusal) }
}

// Drops the draft, unless the exercise has to stay in its key.
pub fn App.transpose(edit self) {
  // Either the open exercise is transposed and the draft is dropped, or only the reply changes.
  claim if (old self).sheet().can_transpose() {
    identical(self, App { ..old self, sheets: @sheets, draft: none })
      and keeps_other_exercises(self, old self)
      and sheet.is_transposed(@sheet(), (old self).sheet())
  } else {
    identical(self, App { ..old self, notice: @notice })
  }

  @sheets[@page].transpose() catch refusal {
    @notice = wording.not_transposed(refusal, @sheet().level)
    return
  }

  @draft = none
}

// Whether `spelling` is just this key's letter, or else the draft's keys followed by this one.
spec fn is_typed(spelling: Spelling, draft: Draft?, char: Char) -> Bool {
  is_begun = spelling.accidental is :natural
    and char is 'a'..='g' | 'A'..='G'
    and spelling.letter.symbol.bytes == [u8(char.upper_ascii())]
    and (draft is none or spelling.letter is not :b)
  is_begun
    or (draft is some(:valid(before))
      and if char == ' ' { spelling == before } else { note.is_signed(spelling, before, char) })
}

// Whether every exercise is still there, and none has changed but the one that was open.
spec fn keeps_other_exercises(after: App, before: App) -> Bool {
  before.page < before.sheets.size
    and after.sheets.size == before.sheets.size
    and every page in 0..before.sheets.size {
      page == before.page or after.sheets[page] == before.sheets[page]
    }
}

// Whether the only change to any exercise is that the open one has `notes` in the order of typing,
// from `start`. A note that's none is an empty place.
pub spec fn has_written(after: App, before: App, start: Cursor, notes: [Note?]) -> Bool {
  keeps_other_exercises(after, before)
    and sheet.is_rewritten(
      after.sheets[before.page],
      before.sheets[before.page],
      typing_order(start),
      notes,
    )
}

spec fn typing_order(cursor: Cursor) -> Int { sheet.typing_order(cursor.at, cursor.upper) }
