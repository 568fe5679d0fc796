// The steps that Undo and Redo go through. Most are forgotten sooner or later, but never a trip
// that the page has promised back.
import ./document { Document }

const max_steps = 200

// `outside_save` numbers the latest save by another tab that this version builds on, or is 0.
data Version { document: Frozen<Document>, outside_save: Int, is_promised: Bool = false }

// Undo goes to the version before `at`, and Redo to the one after it.
pub type History { versions: List<Version>, at: Size, outside_saves: Int }
  claim @at < @versions.size
  claim every version in @versions { version.outside_save <= @outside_saves }

pub fn History.new(first: Document) -> History {
  claim result.present() == first and not result.can_undo() and not result.can_redo()

  History {
    versions: [Version { document: Frozen.of(first), outside_save: 0 }],
    at: 0,
    outside_saves: 0,
  }
}

pub fn History.present(self) -> read Document { @versions[@at].document }

pub fn History.can_undo(self) -> Bool { @at > 0 }

pub fn History.can_redo(self) -> Bool { @at + 1 < @versions.size }

// Whether the next Undo would drop what another tab has saved.
pub fn History.would_undo_outside_save(self) -> Bool {
  @at > 0 and @versions[@at - 1].outside_save < @versions[@at].outside_save
}

// From now on, the present trip is never forgotten.
pub fn History.promise(edit self) {
  claim @versions[@at].is_promised
  claim @at == old @at and has_same_steps(old self, self)

  @versions[@at].is_promised = true
}

// Adds a change that was made in this tab.
pub fn History.record(edit self, next: Document) {
  claim @present() == next and not @can_redo() and can_undo_to_promised(old self, self)
  claim not @would_undo_outside_save()

  // Undo goes back through the last 200 steps just as they were.
  claim every back in 0..min(old @at + 1, 200) {
    back < @at and @versions[@at - 1 - back] == (old @versions)[old @at - back]
  }

  @add(next, @versions[@at].outside_save, steps_to_keep: max_steps)
}

// Adds what another tab has saved. Undo then only goes to the promised trips.
pub fn History.record_outside_save(edit self, next: Document) {
  claim @present() == next and not @can_redo() and can_undo_to_promised(old self, self)
  claim @would_undo_outside_save() == @can_undo()

  @outside_saves += 1
  @add(next, @outside_saves, steps_to_keep: 0)
}

// A promised trip that only Redo could have reached goes to the far end of Undo.
fn History.add(edit self, next: Document, outside_save: Int, steps_to_keep: Size) {
  proved require outside_save <= @outside_saves

  first_kept = max(0, @at + 1 - steps_to_keep)
  promised = (@versions[@at + 1..] + @versions[..first_kept]).filter(it => it.is_promised)
  added = Version { document: Frozen.of(next), outside_save }
  @versions = promised + @versions[first_kept..@at + 1] + [added]
  @at = @versions.size - 1
}

// What another tab has saved is promised back as it's dropped.
pub fn History.undo(edit self) {
  require @can_undo()
  claim @at == old @at - 1 and has_same_steps(old self, self)
  claim if old @would_undo_outside_save() { @versions[@at + 1].is_promised }

  if @would_undo_outside_save() { @promise() }
  @at -= 1
}

pub fn History.redo(edit self) {
  require @can_redo()
  claim @at == old @at + 1 and has_same_steps(old self, self)

  @at += 1
}

// Each trip that was promised still is, and enough presses of Undo reach it.
spec fn can_undo_to_promised(before: History, after: History) -> Bool {
  every version in before.versions {
    if version.is_promised { after.versions[..after.at].has(version) }
  }
}

// No step and no promise has been lost.
spec fn has_same_steps(before: History, after: History) -> Bool {
  after.versions.size == before.versions.size and every i, was in before.versions {
    after.versions[i].document == was.document
      and after.versions[i].outside_save == was.outside_save
      and (after.versions[i].is_promised or not was.is_promised)
  }
}
