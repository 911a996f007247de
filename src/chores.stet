// The work that makes a store's changes durable. The store decides on it, and it has to be done in
// that order, but the store needn't wait for it until someone is told that a write is stored.
import io
import ./counts { Counts, Saver }
import ./label { Label }
import ./manifest { Manifest }
import ./write_log { WriteLog }

// Makes a flush, its merges or a new allowance count. `unsynced` has the new runs' files, and
// `obsolete` the names of the files that the manifest no longer needs.
pub data Commit {
  unsynced: List<io.File>,
  is_log_new: Bool,
  manifest: Manifest,
  obsolete: List<Text>,
}

pub type Chore =
  | log(Label, entries: List<u8>)
  | commit(Commit)
  | discard(name: Text)  // a file that no manifest has named
  | save_counts(Counts)
  | note_counts(Counts)  // to be saved soon, unless later ones come first

// The log is opened by the first batch that goes in it.
pub type Keeper { log: WriteLog? = none, saver: Saver = Saver.new() }

pub fn Keeper.new() -> Keeper { Keeper {} }

pub fn Keeper.carry_out(edit self, folder: io.Folder, take chore: Chore) {
  // A manifest is only saved once its new runs and its new log are durable.
  claim before Manifest.save(saved, _) {
    old chore is :commit(commit)
      and saved == commit.manifest
      and (every file in commit.unsynced {
        any io.File.sync(synced) returned _ { synced.name == file.name }
      })
      and (not commit.is_log_new or write_log.create(label: saved.label(saved.log)) returned _)
  }

  // A file that a manifest has named is only removed once a new manifest is durable.
  claim before io.Folder.remove(_, name) {
    match old chore {
      :commit(commit) => commit.obsolete.has(name) and Manifest.save returned _
      :discard(draft) => name == draft
      :log(_, _) => name == write_log.doubt_mark
      :save_counts(_) => name == counts.recent_name
      :note_counts(_) => false
    }
  }

  // No chore is reported as done unless it was.
  claim if succeeds and old chore is :commit(_) { Manifest.save returned _ }
  claim if succeeds and old chore is :log(label, entries) {
    any WriteLog.add(log, _, added) returned _ { log.id == label.id and added == entries }
  }

  match take chore {
    :log(label, entries) => {
      if @log?.id != label.id { @log = write_log.open(folder, label) }
      if edit @log is some(log) { log.add(folder, entries) }
    }
    :commit(commit) => {
      for file in commit.unsynced { file.sync() }
      if commit.is_log_new {
        @log = none
        write_log.create(folder, commit.manifest.label(commit.manifest.log))
      }

      // The manifest has to be durable first, or a power cut could bring back one that needs these.
      commit.manifest.save(folder)
      for name in commit.obsolete { folder.remove(name, durable: false) }
    }
    :discard(name) => folder.remove(name, durable: false)
    :save_counts(counted) => @saver.save_durably(folder, counted)
    :note_counts(counted) => @saver.note(counted)
  }
}

// Saves the counts that were noted if they're due, and returns how soon it has to be called again.
pub fn Keeper.catch_up(edit self, folder: io.Folder) -> Duration { @saver.save_if_due(folder) }
