// Drops backups to meet the budget.
part of session

// A damaged copy doesn't count as trouble, and nor does the full disk that `record_mishaps` allows.
pub spec fn has_met_disk_trouble() -> Bool {
  Store.read_copy failed io.Error(_)
    or io.Folder.remove failed _
    or Store.sync_removals failed _
    or any Store.save_index failed e { e.reason is not :full }
}

// Whether it fits the budget, or nothing more may go but a backup that the user has asked for.
pub spec fn meets_budget(history: History) -> Bool {
  history.is_thinned(spared: none) or any document.read_numbered(_, number) returned _ {
    history.is_thinned(spared: Number.of(number))
  }
}

// Commands that didn't finish have left their thinning undone, and mustn't pile up copies. Trouble
// with an old copy is no reason to refuse a new one, and the thinning after it reports that.
pub fn Session.make_room(edit self, spared: Number?, edit events: List<Event>) {
  claim if succeeds {
    @history.backups.last() == (old @history).backups.last() or is_measured(@history, @contents)
  }

  @thin(spared, edit events) catch _ {
    @record_drops()
    return @start_again(edit events)
  }

  @record_drops()
}

// Thinning that failed may have left copies uncompared, or a protection unrecorded, so this goes
// back to what the disk says.
fn Session.start_again(edit self, edit events: List<Event>) {
  @history = @store.load()
  @take_back_copies()
  @notice_mishaps(edit events)
}

// Meets the budget and saves the index, as a command finishes.
pub fn Session.thin_and_record(edit self, spared: Number?, edit events: List<Event>) {
  claim if succeeds {
    last Store.save_index(_, saved) returned _
      and saved.is_thinned(spared)
      and saved.budget == (old @history).budget
  }

  @thin(spared, edit events) catch e {
    @record_drops()
    fail e
  }

  @store.save_index(@history)
  if @history.is_over_budget() {
    events.push(:over_budget(@history.used_bytes(), @history.budget))
  }
}

// The command may not get to save the index again, and a dropped copy that's still in it would seem
// to have been removed by hand. That costs at most an extra protection, so a failure here is
// ignored.
fn Session.record_drops(self) {
  if @has_dropped {
    @store.save_index(@history) catch _ {}
  }
}

// Drops backups other than `spared` until they fit the budget or no more may go.
fn Session.thin(edit self, spared: Number?, edit events: List<Event>) {
  claim if succeeds {
    @history.is_thinned(spared)
      and @history.has_measured_neighbors()
      and @history.budget == (old @history).budget
      and (@history.backups.last() == (old @history).backups.last()
        or is_measured(@history, @contents))
  } else {
    has_met_disk_trouble()
  }

  claim @history.follows(old @history, released: [])

  // The rules in main.stet are proved from these, without looking inside the loops.
  claim before Store.remove_copy(_, now, _) {
    now.follows(old @history, released: [])
      and (now.backups.last() == (old @history).backups.last() or is_measured(now, old @contents))
  }

  claim before Store.save_index(_, now) { now.follows(old @history, released: []) }
  claim before History.set_aside(_, number) { has_failed_check(number) }

  loop {
    invariant @history.follows(old @history, released: [])
      and @history.budget == (old @history).budget
    invariant @history.backups.last() == (old @history).backups.last()
      or is_measured(@history, @contents)

    @drop_good_copies(spared, edit events) catch DamagedCopy(damaged) {
      @set_aside(damaged)
      @notice_mishaps(edit events)
      continue
    }

    return
  }
}

// Does that until it meets a damaged copy.
fn Session.drop_good_copies(edit self, spared: Number?, edit events: List<Event>) {
  claim if succeeds {
    @history.is_thinned(spared) and @history.has_measured_neighbors()
  }

  claim if fails DamagedCopy(damaged) { has_failed_check(damaged.number) }
  claim if fails io.Error(_) { has_met_disk_trouble() }
  claim @history.backups.last() == (old @history).backups.last()
  claim @history.follows(old @history, released: []) and @history.budget == (old @history).budget
  claim before Store.remove_copy(_, now, _) {
    now.follows(old @history, released: []) and now.backups.last() == (old @history).backups.last()
  }

  loop {
    invariant @history.backups.last() == (old @history).backups.last()
    invariant @history.follows(old @history, released: [])
      and @history.budget == (old @history).budget

    @compare_neighbors()
    number = @store.drop_one(edit @history, spared) else return
    @has_dropped = true
    events.push(:dropped(number))
  }
}
