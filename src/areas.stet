// Works out everything in a table of areas, so that the report only has to print it.
import ./coverage { Coverage }
import ./levels
import ./sky { Exposure, Survey }

// Rounding never makes a few pixels look like none, or nearly all of them look like all.
pub type Share = nearly_none | hundredths(Int) | nearly_all

pub data Row { total: Int, area: Int, share: Share, is_thin: Bool }

// `area` and `share` are for all the rows together.
pub data Areas {
  exposure_count: Size,
  rows: List<Row>,
  area: Int,
  share: Share,
  shortfall: i128,
  deep_area: Int,
}

// A share is in hundredths of a percent, to the nearest, with a half rounded up.
pub spec fn Share.describes(self, part: Int, whole: Int) -> Bool {
  match self {
    :nearly_none => 0 < 20_000 * part < whole
    :hundredths(count) => {
      (2 * count - 1) * whole <= 20_000 * part < (2 * count + 1) * whole
        and (count == 0) == (part == 0)
        and (count == 10_000) == (part == whole)
    }
    :nearly_all => 0 < 20_000 * (whole - part) <= whole
  }
}

pub spec fn Areas.describes(self, survey: Survey, exposures: [Exposure]) -> Bool {
  @exposure_count == exposures.size
    and (every row in @rows {
      row.area > 0
        and row.area == survey.area_with(exposures, row.total)
        and row.share.describes(row.area, survey.target.area())
        and row.is_thin == (row.total < survey.depth)
    })
    and (every i in 1..@rows.size { @rows[i - 1].total < @rows[i].total })
    and @rows.sum(row => row.area) == survey.target.area()
    and @area == survey.target.area()
    and @share is :hundredths(10_000)
    and @shortfall == survey.shortfall(exposures)
    and @deep_area == survey.deep_area(exposures)
}

pub fn Areas.new(coverage: Coverage) -> Areas {
  claim result.describes(coverage.survey, coverage.exposures)

  whole = coverage.survey.target.area()
  found = levels.levels(coverage)
  rows = found.map(level => Row {
    total: level.total,
    area: level.area,
    share: share(level.area, whole),
    is_thin: level.total < coverage.survey.depth,
  })

  proof levels.give_the_sums(found, coverage.survey, coverage.exposures)
  area = rows.sum(row => row.area)
  Areas {
    exposure_count: coverage.exposures.size,
    rows,
    area,
    share: share(area, whole),
    shortfall: levels.shortfall(found, coverage.survey.depth),
    deep_area: levels.deep_area(found, coverage.survey.depth),
  }
}

pub fn share(part: Int, whole: Int) -> Share {
  claim if 0 <= part <= whole and whole > 0 { result.describes(part, whole) }

  hundredths =
    Int((i128(part) * 10_000).div_round(whole, :half_up) else panic("a target has pixels"))
  if hundredths == 0 and part > 0 { return :nearly_none }
  if hundredths == 10_000 and part < whole { return :nearly_all }
  :hundredths(hundredths)
}
