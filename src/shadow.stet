// Drives the old editor and the new one with the same keys, and compares what they show.

import ./drive { drive_new, drive_old }
import ./editing { View }
import ./editor { Editor }
import ./grouping { Boundary }
import ./old_editor { OldEditor }
import ./session { Keystroke, Session }
import ./trail { Trail }

// What differs after a key, named from the old editor's side.
pub type Difference =
  | undoes_more(Boundary?)  // It passed this boundary, or none if the new one had nothing to undo.
  | undoes_less
  | other_text
  | selection(after: Keystroke)
  | marked_saved
  | marked_modified

// Whether the name is true of what the editors show. Any part that's compared earlier is the same.
pub spec fn Difference.is_true_of(self, old_view: View, new_view: View) -> Bool {
  has_same_text = old_view.text == new_view.text
  looks_same = has_same_text and old_view.selection == new_view.selection
  match self {
    :undoes_more(_) | :undoes_less | :other_text => not has_same_text
    :selection(_) => has_same_text and not looks_same
    :marked_saved => looks_same and old_view.is_saved and not new_view.is_saved
    :marked_modified => looks_same and new_view.is_saved and not old_view.is_saved
  }
}

pub type Shadow {
  old_editor: OldEditor,
  new_editor: Editor,
  now: Duration = 0s,
  pub readonly old_view: View,
  pub readonly new_view: View,
  old_trail: Trail = Trail.new(),
  new_trail: Trail = Trail.new(),

  // The boundary that the old undo last went past, or none if the new one had nothing to undo. If
  // all it found there was text that replaced the same text, that only shows at a later undo.
  overrun: Boundary? = none,
}

// These are what the two editors said that they show, when they were last asked.
spec fn shows_editors(old_view: View, new_view: View) -> Bool {
  (last OldEditor.view returned old_answer and old_answer == old_view)
    and (last Editor.view returned new_answer and new_answer == new_view)
}

pub fn Shadow.new(limit: Size, opened: [Char]) -> Shadow {
  claim OldEditor.new(limit, opened) called
    and Editor.new(limit, opened) called
    and result.now == 0s
  claim shows_editors(result.old_view, result.new_view)

  old_editor = OldEditor.new(limit, opened)
  new_editor = Editor.new(limit, opened)
  Shadow { old_view: old_editor.view(), new_view: new_editor.view(), old_editor, new_editor }
}

pub fn Shadow.press(edit self, key: Keystroke) -> Difference? {
  claim (result is none) == (@old_view == @new_view)
  claim if result is some(difference) { difference.is_true_of(@old_view, @new_view) }

  // Each editor gets the key once, at the session's time.
  spec time = if key is :wait(wait) { old @now + wait } else { old @now }
  claim @now == time and drive_old.calls.size == 1 and drive_new.calls.size == 1
  claim before drive_old(_, action, now) { action == key.action(old @old_view) and now == time }
  claim before drive_new(_, action, now) { action == key.action(old @new_view) and now == time }

  // It's then asked what it shows.
  claim before OldEditor.view(_) { drive_old returned _ }
  claim before Editor.view(_) { drive_new returned _ }
  claim shows_editors(@old_view, @new_view)

  @play(key)
  @difference_after(key)
}

fn Shadow.play(edit self, key: Keystroke) {
  if key is :wait(wait) { @now += wait }
  boundary = @new_editor.undo_boundary()
  were_level = @old_trail.latest() == @new_trail.latest()
  old_action = key.action(@old_view)
  new_action = key.action(@new_view)
  old_count = drive_old(edit @old_editor, old_action, @now)
  new_count = drive_new(edit @new_editor, new_action, @now)
  @old_trail.follow(old_action, old_count)
  @new_trail.follow(new_action, new_count)
  @old_view = @old_editor.view()
  @new_view = @new_editor.view()

  // If the two had already parted, the boundary where they did is still the one to name. But an
  // undo that the new editor has nothing left for is named for that, whatever came before.
  if key is :press(:undo) and old_count > new_count and (were_level or new_count == 0) {
    @overrun = boundary
  }
}

// Names what differs, now that `key` has been played.
fn Shadow.difference_after(self, key: Keystroke) -> Difference? {
  if @old_view.text != @new_view.text {
    if key is not :press(:undo) { return :other_text }
    if @old_trail.latest() < @new_trail.latest() { return :undoes_more(@overrun) }
    return if @old_trail.latest() > @new_trail.latest() { :undoes_less } else { :other_text }
  }

  if @old_view.selection != @new_view.selection { return :selection(key) }
  if @old_view.is_saved == @new_view.is_saved { return none }
  if @old_view.is_saved { :marked_saved } else { :marked_modified }
}

// A session that ends with the first key after which the editors differ, and what they show then.
pub type Disagreement {
  pub readonly session: Session,
  pub readonly difference: Difference,
  pub readonly old_view: View,
  pub readonly new_view: View,
}
  claim @old_view != @new_view and @difference.is_true_of(@old_view, @new_view)

pub fn first_disagreement(played: Session) -> Disagreement? {
  claim if result is some(found) {
    found.session.limit == played.limit
      and found.session.opened == played.opened
      and found.session.keys.is_prefix_of(played.keys)
  }

  // It holds what both editors showed, once opened and given just its keys, in order.
  claim Shadow.new.calls.size == 1 and Shadow.new(played.limit, played.opened) called
  claim before Shadow.press(_, key) { played.keys.get(Shadow.press.calls.size) == key }
  claim if succeeds {
    Shadow.press.calls.size == (result?.session else played).keys.size
  }

  claim if result is some(found) {
    shows_editors(found.old_view, found.new_view)
      and last Shadow.press returned named
      and named == found.difference
  }

  // No difference is passed over.
  claim before Shadow.press(_, _) {
    every Shadow.press(_, _) returned earlier { earlier is none }
  }

  claim if result is none {
    every Shadow.press(_, _) returned named { named is none }
  }

  var pair = Shadow.new(played.limit, played.opened)
  for at, key in played.keys {
    difference = pair.press(key) else continue
    return Disagreement {
      session: Session { limit: played.limit, opened: played.opened, keys: played.keys[..at + 1] },
      difference,
      old_view: pair.old_view,
      new_view: pair.new_view,
    }
  }

  none
}

// The keys of a session since its last disagreement, which are played as a session of their own.
pub type Part { pair: Shadow, so_far: Session }

// `opening` sets the editors up. If that left them different, it would show after the next key.
pub fn Part.new(take opening: Session) -> Part {
  claim Shadow.new.calls.size == 1 and Shadow.new(old opening.limit, old opening.opened) called

  var pair = Shadow.new(opening.limit, opening.opened)
  for key in opening.keys { _ = pair.press(key) }
  Part { pair, so_far: opening }
}

// If the editors disagree after this key, the next part begins with what the new one showed.
pub fn Part.press(edit self, key: Keystroke) -> Disagreement? {
  // The key is played, and no difference after it is passed over.
  claim any Shadow.press(_, pressed) returned named {
    pressed == key and named == result?.difference
  }

  claim if result is none { Shadow.press.calls.size == 1 and Shadow.new never called }

  // A disagreement has this part's keys, and the next part opens the new editor's text.
  claim {
    played = result?.session else @so_far
    played.keys == old @so_far.keys + [key]
      and played.opened == old @so_far.opened
      and played.limit == old @so_far.limit
  }

  claim @so_far.limit == old @so_far.limit
  claim if result is some(found) { Shadow.new(@so_far.limit, found.new_view.text) called }

  @so_far.keys.push(key)
  difference = try @pair.press(key)
  next = Part.new(Session.showing(@pair.new_view, @so_far.limit))
  Part { pair, so_far } = replace(edit self, next)
  Disagreement { session: so_far, difference, old_view: pair.old_view, new_view: pair.new_view }
}
