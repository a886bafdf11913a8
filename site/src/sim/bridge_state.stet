// How the bridge stands: where a bear could walk, what's still lacking, and whether it's touch and
// go. It has to be renewed whenever the ice changes, by a step or by a frost.
import ../rules/route { Survey }
import ./lookout
import ./pack { Pack }
import ./shortfall { Shortfall }

// The bridge is unsettled for a second after its route comes or goes.
const settling_steps = 60

pub type BridgeState {
  pub readonly survey: Survey,
  pub readonly shortfall: Shortfall,
  pub readonly unsettled_steps: Size = 0,
  is_needed: Bool = true,
}

pub fn BridgeState.new(pack: Pack, need: Size) -> BridgeState {
  survey = lookout.survey(pack, need)
  BridgeState { shortfall: Shortfall(pack, survey, need), survey }
}

pub fn BridgeState.renew(edit self, pack: Pack, need: Size) {
  had_route = @survey.route is not none
  @survey = lookout.survey(pack, need)
  if (@survey.route is not none) != had_route { @unsettled_steps = settling_steps }
  if @is_needed {
    @shortfall = Shortfall(pack, @survey, need, marked: @shortfall.marked.places)
  }
}

// A step passes.
pub fn BridgeState.settle(edit self) { @unsettled_steps = max(@unsettled_steps - 1, 0) }

// Once nobody needs the bridge, nothing is lacking, however it breaks up.
pub fn BridgeState.retire(edit self) { (@is_needed, @shortfall) = (false, Shortfall {}) }

// It's unsettled for 60 steps if its route has just come or gone, and otherwise settles with time.
pub spec fn BridgeState.has_settled_from(self, before: BridgeState, steps_passed: Int) -> Bool {
  if (@survey.route is none) == (before.survey.route is none) {
    @unsettled_steps == max(before.unsettled_steps - steps_passed, 0)
  } else {
    @unsettled_steps == 60
  }
}
