part of reports

// Each license's plays, with a row for each of its clips.
pub fn remaining(view: View) -> Report {
  claim lists_balances(result, view.books.accounts, view.books.pools, view.local.date(view.now))

  View { current, books, local, now } = view
  today = local.date(now)
  var rows = List<List<Text>>()
  for (clip, account) in books.accounts {
    spec before = rows
    for grant_index in 0..account.grants.size {
      invariant rows.size == before.size + grant_index and rows[..before.size] == before

      rows.push(balance(clip, account, grant_index, books.pools, current.names, today))
    }
  }

  Report {
    columns: [
      :text("clip"),
      :text("license"),
      :text("channels"),
      :text("until"),
      :number("plays"),
      :number("spent"),
      :number("left"),
      :number("reserved"),
      :number("spare"),
      :text("status"),
    ],
    rows,
    if_empty: "There are no licenses.",
  }
}

fn balance(
  clip: Text,
  account: Account,
  grant_index: Size,
  pools: Pools,
  names: Names,
  today: time.Date,
) -> List<Text> {
  require grant_index < account.grants.size
  claim is_balance(result, clip, account, grant_index, pools, today)

  Grant { id, terms, .. } = account.grants[grant_index]
  (spent, reserved, mark) = match terms.counting {
    :each => (account.spent[grant_index], account.reserved[grant_index], "")
    :shared => {
      pool = pools[id]

      // `Ledger.books` is proved to make these equal, but a View could hold any books. A pool keeps
      // only to its own limit, so if they differed, the row could show fewer than no plays left.
      if pool.plays != terms.plays { panic("a pool has its license's plays") }
      (pool.aired.size, pool.planned.size, " (shared)")
    }
  }

  [
    clip,
    id,
    channel_list(terms.channels, names),
    if terms.last_day is some(day) { "{day}" } else { "perpetual" },
    plays_after(terms.plays, 0),
    "{spent}",
    plays_after(terms.plays, spent),
    "{reserved}",
    plays_after(terms.plays, spent + reserved),
    status(terms, spent, reserved, today) + mark,
  ]
}

fn channel_list(channels: Channels, names: Names) -> Text {
  match channels {
    :only(listed) => listed.map(channel => names.channel_name(channel)).sorted().join("; ")
    :all => "all"
  }
}

fn plays_after(plays: Allowance, used: Int) -> Text {
  match plays {
    :up_to(limit) => "{limit - used}"
    :unlimited => "unlimited"
  }
}

fn status(terms: Terms, spent: Int, reserved: Int, today: time.Date) -> Text {
  if terms.has_ended(today) { return "expired" }
  if not terms.plays.has_more(spent) { return "used up" }
  if not terms.plays.has_more(spent + reserved) { return "all reserved" }
  if today < terms.first_day { "starts {terms.first_day}" } else { "open" }
}
