// One group of dishes, and the rules for changing it.
import bytes { Bytes }
import ./channels { Selection }
import ./load { AveragingMs, ChannelLoad }
import ./names { Name }
import ./refusal { Refusal }

pub const max_dishes = 256

pub type Dish = Int where 0 <= it < max_dishes
pub type DishCount = Int where 0 <= it <= max_dishes

// What an operator can do to a group of theirs.
pub type Action =
  | claim_dishes(Set<Dish>)
  | release_dishes(Set<Dish>)
  | choose_channels(Selection)
  | set_averaging(AveragingMs)

pub type Group {
  pub readonly name: Name,
  pub readonly owner: Text,
  pub readonly dishes: Set<Dish> = Set(),
  pub readonly channels: Selection = Selection.empty(),
  pub readonly averaging: AveragingMs? = none,
}

pub Group is Bytes

pub fn Group.new(name: Name, owner: Str) -> Group { Group { name, owner } }

pub fn Group.apply(edit self, action: Action) {
  claim @name == old @name and @owner == old @owner

  match action {
    :claim_dishes(dishes) => @dishes.add_all(dishes)
    :release_dishes(dishes) => {
      for dish in dishes {
        if not @dishes.has(dish) { fail Refusal.dish_not_held(dish) }
      }

      @dishes.retain(dish => not dishes.has(dish))
    }
    :choose_channels(channels) => @channels = channels
    :set_averaging(averaging) => @averaging = averaging
  }
}

// Returns none until the group has a pair of dishes and an averaging time.
pub fn Group.channel_load(self) -> ChannelLoad? {
  if @dishes.size < 2 { return none }
  load.per_channel(@dishes.size, try @averaging)
}
