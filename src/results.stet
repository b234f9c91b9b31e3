// Runs the stages in turn. Its claim ties each number in the report to the input.
import ./areas { Areas }
import ./coverage { Coverage }
import ./input { Input }
import ./patch_sweep
import ./patches
import ./ranking { Shortlist }
import ./route { Route }
import ./schedule { Schedule }
import ./sky { Survey }

// `route` and `after` are none if the plan is empty, and so is a route that wasn't asked for. The
// patches are those that remain after the plan.
pub data Results {
  survey: Survey,
  live_area: Int,
  before: Areas,
  plan: Schedule,
  route: Route?,
  after: Areas?,
  patches: Shortlist,
}

pub spec fn Results.describes(
  self,
  given: Input,
  limit: Size?,
  wants_route: Bool,
  most_patches: Size,
) -> Bool {
  all = given.taken + @plan.exposures()
  @survey == given.survey
    and @live_area == given.survey.camera.live_area()
    and @before.describes(given.survey, given.taken)
    and @plan.describes(given.survey, given.taken, given.candidates, given.constraints, limit)
    and (@route is not none) == (wants_route and not @plan.rows.is_empty())
    and (if @route is some(route) {
      route.describes(given.taken, @plan.exposures(), given.constraints)
    })
    and (@after is none) == @plan.rows.is_empty()
    and (if @after is some(after) { after.describes(given.survey, all) })
    and patches.are_thin_patches(@patches.all(), given.survey, all)
    and @patches.is_ranked(most_patches, given.survey.depth)
    and @patches.area == given.survey.thin_area(all)
}

pub fn Results.new(given: Input, limit: Size?, wants_route: Bool, most_patches: Size) -> Results {
  claim terminates
  claim result.describes(given, limit, wants_route, most_patches)

  var coverage = Coverage(given.survey, given.taken)
  live_area = coverage.mask.live_area()
  before = Areas(coverage)
  plan = schedule.make(edit coverage, before, given.candidates, given.constraints, limit)
  route: Route? = if wants_route and not plan.rows.is_empty() {
    Route(given.taken, plan.rows.map(row => row.step.exposure), given.constraints)
  } else {
    none
  }

  after: Areas? = if plan.rows.is_empty() { none } else { Areas(coverage) }
  found = patch_sweep.thin_patches(coverage, most_patches)
  Results { survey: given.survey, live_area, before, plan, route, after, patches: found }
}
