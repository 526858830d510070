// Groups a night table's columns by the months of their dates.
import time { Date, YearMonth }

spec fn falls_in(date: Date, month: YearMonth) -> Bool {
  date.year == month.year and date.month == month.month
}

// The columns before `end` whose dates are in the month.
spec fn columns_in(month: YearMonth, dates: [Date], end: Int) -> List<Int> {
  range_list(0, end).filter(column => dates.get(column) is some(date) and falls_in(date, month))
}

pub fn columns_by_month(dates: [Date]) -> Map<YearMonth, List<Int>> {
  claim every month: YearMonth {
    result.has(month) == dates.any(date => falls_in(date, month))
  }

  claim every month, columns in result { columns == columns_in(month, dates, dates.size) }

  var by_month = Map<YearMonth, List<Int>>()
  for column, date in dates {
    invariant every month: YearMonth {
      by_month.has(month) == dates[..column].any(done => falls_in(done, month))
    }

    invariant every month: YearMonth {
      (by_month.get(month) else []) == columns_in(month, dates, column)
    }

    by_month.get_or_insert(date.year_month(), []).push(column)
  }

  by_month
}
