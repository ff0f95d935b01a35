// Ends a change, by committing its draft and then copying that into place.
part of page_file

// Once this returns, the change survives a kill or a power cut.
pub fn PageFile.commit(edit self) {
  // A journal gets its name only when it's on the disk, and that name is then synced too.
  claim before io.Folder.rename(_) {
    any io.File.sync(synced) returned _ {
      old @journal is :draft(draft) and synced.name == draft.file.name
    }
  }

  claim before io.File.write_at(_, _, _) { io.File.sync never called }
  claim before io.Folder.sync(_, path) { io.Folder.rename returned _ and path.is_empty() }
  claim if succeeds { io.Folder.sync returned _ }

  :draft(draft) = replace(edit @journal, :absent) else panic("a change has begun")
  draft.write_index()
  draft.file.sync()
  if @is_replaced() or not draft.is_for(@pages) { fail @pages.error(:changed) }

  @folder.rename(draft_name, journal_name, durable: false)
  @journal = :committed(draft)
  @folder.sync() catch cause { fail Unconfirmed { cause } }
}

// Copies the committed journal into `pages`. If this is cut short, it can simply be done again.
pub fn PageFile.checkpoint(edit self) {
  // The journal is removed only once its pages have been synced, or have themselves been removed.
  claim before io.Folder.remove(_) {
    any io.File.sync(synced) returned _ { synced.name == old @pages.name }
      or any io.File.sync(synced) failed e {
        synced.name == old @pages.name and e.reason is :missing
      }
  }

  claim before io.File.write_at(_, _, _) { io.File.sync never called }

  // Neither file is altered unless they've been found to belong together.
  claim before io.File.write_at(_, _, _) { Journal.is_for returned true }
  claim before io.File.resize(_, _) { Journal.is_for returned true }
  claim before io.Folder.remove(_) { Journal.is_for returned true }

  :committed(journal) = @journal else panic("a change has been committed")
  if not journal.is_for(@pages) { fail StrayJournal { name: @folder.name_of(journal_name) } }

  index = journal.index

  // Blocks that an earlier try added, and then failed to sync, can't be trusted until they're cut
  // off.
  if @pages.size() > index.old_file_size { @pages.resize(index.old_file_size) }
  for number in index.numbers {
    @pages.write_at(Int(number) * index.page_size, @read(number, index.page_size))
  }

  // If the pages have been removed, their journal would only be in the way of the next ones.
  @pages.sync() catch io.Error { reason: :missing, .. } {}

  // If a power cut brings the journal back, it's still the latest, since each commit replaces it.
  if is_named(journal.file, journal_name, @folder) { @folder.remove(journal_name, durable: false) }
  @journal = :absent
}
