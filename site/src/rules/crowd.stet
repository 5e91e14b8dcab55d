// Invents the members. The same seed always gives the same people, so two plans can be compared.
import random { Rng }
import ./clock { Hour, day, run_days, week }
import ./member { Habit, Member, Membership }

pub const crowd_size = 300

// A condition can look this many days back, so histories start that long before the launch.
pub const history_days = 30

const given_names = """
  Ada Amir Bea Bruno Carmen Chen Dara Dev Elif Emeka Farah Finn Gita Hana Hugo Imani Ivan Jade Jonas
  Kai Keiko Lars Leila Luca Maya Mateo Nia Noor Omar Priya Quinn Rosa Sam Tariq Uma Vera Wes Yara Zoe
  """

const family_names = """
  Abbott Bauer Costa Diallo Evans Fischer Garcia Haddad Ito Jensen Kaur Lopez Moreau Novak Okafor
  Park Quist Rossi Silva Tan Ueda Varga Walsh Xu Young Zhou
  """

pub fn invent(seed: Int) -> List<Member> {
  var names = List<Text>()
  for given in given_names.words() {
    for family in family_names.words() { names.push("{given} {family}") }
  }

  var rng = random.new(seed)
  chosen = rng.sample(names, crowd_size).sorted()
  chosen.map(name => invent_member(edit rng, name))
}

fn invent_member(edit rng: Rng, name: Str) -> Member {
  membership = membership_for(rng.below(100))
  (joined_at, renews_at) = invent_term(edit rng, membership)
  habit = habit_for(membership, rng.below(100))
  workouts = invent_workouts(edit rng, habit, joined_at)
  leaves_at = max(joined_at, 0) + rng.between(day, 5 * week)
  unsubscribed_at = if rng.chance(0.14) { some(leaves_at) } else { none }

  Member { name, habit, membership, joined_at, renews_at, workouts, unsubscribed_at }
}

table membership_for(percentile: Int) -> Membership {
  0..=44  => :trial
  45..=79 => :quarterly
  else    => :annual
}

table habit_for(membership: Membership, percentile: Int) -> Habit {
  :trial | 0..=19  => :never_started
  _      | 0..=39  => :regular
  _      | 40..=51 => :weekender
  _      | 52..=73 => :on_and_off
  _      | _       => :fading
}

// Returns when the member joins and renews. Trials start during the run, and the others before it.
fn invent_term(edit rng: Rng, membership: Membership) -> (Hour, Hour) {
  (term_days, join_day) = match membership {
    :trial => (14, rng.below(run_days - 7))
    :quarterly => (91, -rng.between(7, 88))
    :annual => (365, -rng.between(30, 362))
  }

  joined_at = join_day * day + rng.between(6, 23)
  (joined_at, joined_at + term_days * day)
}

fn invent_workouts(edit rng: Rng, habit: Habit, joined_at: Hour) -> List<Hour> {
  join_day = joined_at.floor_div(day)
  usual_time = if rng.chance(0.45) { 6 } else { 18 }
  stop_day = max(join_day, 0) + rng.between(2, if join_day < 0 { 28 } else { 10 })
  return_day = stop_day + rng.between(5, 14)

  var workouts = List<Hour>()
  for today in max(join_day, -history_days)..run_days {
    chance = match habit {
      :regular => 0.6
      :weekender => if today.floor_mod(7) >= 5 { 0.85 } else { 0.0 }
      :on_and_off => if stop_day <= today < return_day { 0.0 } else { 0.5 }
      :fading => if today < stop_day { 0.5 } else { 0.0 }
      :never_started => 0.0
    }

    hour = today * day + usual_time + rng.below(3)
    if rng.chance(chance) and hour > joined_at { workouts.push(hour) }
  }

  workouts
}
