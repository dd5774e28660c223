// What it means for a report's rows to be right. The claims in reports/ are in these terms.
part of reports

// There's one row for each license of each account, and it's that license's balance.
spec fn lists_balances(
  report: Report,
  accounts: [(Text, Account)],
  pools: Pools,
  today: time.Date,
) -> Bool {
  opaque
  report.columns.size == 10
    and report.columns[4..9] == [
      :number("plays"),
      :number("spent"),
      :number("left"),
      :number("reserved"),
      :number("spare"),
    ]
    and are_balances(report.rows, accounts, pools, today)
}

spec fn are_balances(
  rows: [List<Text>],
  accounts: [(Text, Account)],
  pools: Pools,
  today: time.Date,
) -> Bool {
  (clip, account) = accounts.last() else return rows.size == 0
  first = rows.size - account.grants.size
  first >= 0
    and are_balances(rows[..first], accounts[..accounts.size - 1], pools, today)
    and every grant_index in 0..account.grants.size {
      is_balance(rows[first + grant_index], clip, account, grant_index, pools, today)
    }
}

// The row's figures are counted from the account's entries, or from a shared license's whole pool.
spec fn is_balance(
  row: [Text],
  clip: Text,
  account: Account,
  grant_index: Int,
  pools: Pools,
  today: time.Date,
) -> Bool {
  opaque
  Grant { id, terms, .. } = account.grants.get(grant_index) else return false
  is_shared = terms.counting == :shared
  spent = (if is_shared { pools.get(id)?.aired.size } else { account.charges(:aired, grant_index) })
    else return false
  reserved = (if is_shared {
    pools.get(id)?.planned.size
  } else {
    account.charges(:planned, grant_index)
  }) else return false

  row.size == 10
    and row[0] == clip
    and row[1] == id
    and is_figure(row[4], terms.plays, 0)
    and row[5] == signed_decimal(spent)
    and is_figure(row[6], terms.plays, spent)
    and row[7] == signed_decimal(reserved)
    and is_figure(row[8], terms.plays, spent + reserved)
    and (row[9] == if is_shared { "open (shared)" } else { "open" })
      == is_usable(terms, spent + reserved, today)
}

// What's written for the plays that a license has after some are used.
spec fn is_figure(cell: Text, plays: Allowance, used: Int) -> Bool {
  match plays {
    :up_to(limit) => used <= limit and cell == signed_decimal(limit - used)
    :unlimited => cell == "unlimited"
  }
}

spec fn is_usable(terms: Terms, used: Int, today: time.Date) -> Bool {
  terms.first_day <= today
    and (if terms.last_day is some(last_day) { today <= last_day })
    and (if terms.plays is :up_to(limit) { used < limit })
}

// Each row begins with one of the books' uses, and has its channel's latest name.
spec fn has_only_uses(report: Report, view: View) -> Bool {
  every row in report.rows {
    any use in view.books.all_uses() {
      begins_with_showing(row, use, view.current.names, view.local)
    }
  }
}

spec fn is_row_for(row: [Text], use: Use, names: Names, local: Clocks) -> Bool {
  row.size == 5 and begins_with_showing(row, use, names, local)
}

spec fn begins_with_showing(row: [Text], use: Use, names: Names, local: Clocks) -> Bool {
  showing = use.entry.showing
  row.size >= 4
    and row[0] == local.text(showing.at)
    and row[1] == names.channel_name(showing.channel)
    and row[2] == showing.program
    and row[3] == use.clip
}
