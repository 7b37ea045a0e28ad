import ./samples { at, sample_cave }

type Flaw =
  | rock_blowhole
  | hidden_blowhole
  | drowned_blowhole
  | blowholes_out_of_order
  | hidden_sky
  | hollow_sky
  | hidden_foot
  | hidden_sea
  | cliff_off_the_board

test "a plan is refused for any one flaw" {
  var plan = sample_cave().plan
  expect Cave.from(plan) == sample_cave()
  match each(Flaw.all) {
    :rock_blowhole => plan.hollows[at(0, 0)] = false
    :hidden_blowhole => plan.given[at(0, 0)] = false
    :drowned_blowhole => plan.blowholes.push(at(5, 2))
    :blowholes_out_of_order => plan.blowholes.reverse()
    :hidden_sky => plan.cliff[at(1, 0)] = false
    :hollow_sky => plan.cliff[at(5, 2)] = false
    :hidden_foot => plan.given[at(0, 4)] = false
    :hidden_sea => plan.given[plan.sea] = false
    :cliff_off_the_board => plan.width = 5
  }

  expect Cave.from(plan) is none
}
