part of clashes

// What `merge` claims stays true as each file takes the place of what it displaces.
proof fn one_more_file(
  log: Rows,
  before: Rows,
  first: Rows,
  files: [Rows],
  at: Int,
  on_clash: OnClash,
) {
  require 0 <= at < files.size
  require is_merged(before, first, files[..at], on_clash)
  require if on_clash != :keep_both { adds_no_double(before, first, files[..at]) }
  require if on_clash == :refuse {
    every aired in before { not is_displaced(aired, before, files[at]) }
  }

  require every aired: Showing {
    log.has(aired)
      == (files[at].has(aired)
        or (before.has(aired)
          and (on_clash == :keep_both or not is_displaced(aired, before, files[at]))))
  }

  claim is_merged(log, first, files[..at + 1], on_clash)
  claim if on_clash != :keep_both { adds_no_double(log, first, files[..at + 1]) }
}
