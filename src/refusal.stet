// Why a command was refused. A command that's refused changes nothing.

pub type Refusal =
  | unknown_command
  | usage(form: Text)
  | bad_value(expected: Text)
  | full(of: Text)
  | no_such_node
  | node_in_use
  | no_such_group
  | name_taken
  | not_yours(owner: Text)
  | no_such_dish(dish: Int)
  | dish_taken(dish: Int, group: Text)
  | dish_not_held(dish: Int)
  | chosen_twice(channel: Int)
  | not_chosen(channel: Int)
  | incomplete(missing: Text)
  | no_room(fitting: Int, wanted: Int)
  | wrong_stage(advice: Text)
  | degraded
  | no_proposal
  | stale_proposal(keeps: Int)  // src/older_data.stet tells this and the next three apart.
  | unseen_proposal
  | outdated_proposal
  | more_room
  | not_dropped(dropped: Int)

// The words that follow "ERR": a code for programs, and then an explanation for people.
pub fn Refusal.explanation(self) -> Text {
  match self {
    :unknown_command => "unknown-command try help"
    :usage(form) => "usage {form}"
    :bad_value(expected) => "bad-value expected {expected}"
    :full(what) => "full there is no room for more {what}"
    :no_such_node => "no-such-node no node has that name"
    :node_in_use => "node-in-use its groups already use more than that"
    :no_such_group => "no-such-group no group has that name"
    :name_taken => "name-taken a group already has that name"
    :not_yours(owner) => "not-yours that group belongs to {owner}"
    :no_such_dish(dish) => "no-such-dish the array has no dish {dish}"
    :dish_taken(dish, group) => "dish-taken dish {dish} is in group {group}"
    :dish_not_held(dish) => "dish-not-held dish {dish} is not in this group"
    :chosen_twice(channel) => "overlap channel {channel} is in two bands"
    :not_chosen(channel) => "not-chosen channel {channel} is not in this group"
    :incomplete(missing) => "incomplete the group needs {missing}"
    :no_room(fitting, wanted) => "no-room only {fitting} of the {wanted} channels fit"
    :wrong_stage(advice) => "wrong-stage {advice}"
    :degraded => "degraded a node has failed, so accept the proposal or configure again"
    :no_proposal => "no-proposal none of the group's nodes has failed"
    :stale_proposal(keeps) => "stale-proposal the proposal now keeps {keeps} channels"
    :unseen_proposal =>
      "stale-proposal the proposal's channels have changed, so look again with show"
    :outdated_proposal => "stale-proposal better channels fit now, so propose again"
    :more_room => "more-room more channels fit now, so propose again"
    :not_dropped(dropped) => "not-dropped the group has dropped {dropped} of its channels"
  }
}
