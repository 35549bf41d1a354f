// What the page opens with. Every code and illness in it is invented.
import ./rule { Rule }
import ./rulebook { Rulebook }

pub const old_tree = """
  FV Fevers
    FV10 Lantern fever
      FV10.0 Lantern fever, early
      FV10.1 Lantern fever, established
      FV10.2 Lantern fever with rash
      FV10.3 Lantern fever with kidney injury
      FV10.4 Lantern fever, relapsing
      FV10.8 Lantern fever, suspected
      FV10.9 Past lantern fever, resolved
    FV11 Marsh ague
      FV11.0 Marsh ague, three-day
      FV11.1 Marsh ague, four-day
      FV11.2 Marsh ague in pregnancy
      FV11.3 Marsh ague, healthy carrier
    FV12 Ember sickness
      FV12.0 Ember sickness, mild
      FV12.1 Ember sickness, severe
      FV12.2 Millers’ ember sickness
    FV13 Fevers after treatment
      FV13.0 Fever after a tonic
      FV13.1 Fever after surgery
  BR Breathing
    BR20 Glass lung
      BR20.0 Glass lung from dust, acute
      BR20.1 Glass lung from dust, chronic
      BR20.2 Glass lung from lantern fever
    BR21 Bellows cough
      BR21.0 Bellows cough, dry
      BR21.1 Bellows cough, wet
      BR21.2 Bellows cough, nervous habit
  """

pub const new_tree = """
  4F Catching fevers
    4F1 Lantern fever
      4F1.A Lantern fever, early or suspected
      4F1.B Lantern fever, established
      4F1.C Lantern fever with flat rash
      4F1.D Lantern fever with blisters
      4F1.E Lantern fever with kidney injury
      4F1.F Lantern fever, relapsing
      4F1.G Lantern fever, drug-resistant
    4F2 Marsh ague
      4F2.A Marsh ague, periodic
      4F2.B Marsh ague in pregnancy
      4F2.C Marsh ague, healthy carrier
    4F3 Ember sickness
      4F3.A Ember sickness, mild
      4F3.B Ember sickness, severe
  5T Other fevers and histories
    5T1 Fever after a tonic
    5T2 Fever after surgery
    5T3 Fever with collapse, any cause
    5T4 History of lantern fever
  6L Lungs
    6L1 Glass lung
      6L1.A Glass lung, acute, any cause
      6L1.B Glass lung, chronic
    6L2 Bellows cough
  """

pub const link_table = """
  FV10.0 -> 4F1.A
  FV10.1 -> 4F1.B
  FV10.2 -> 4F1.C, 4F1.D
  FV10.3 -> 4F1.E
  FV10.4 -> 4F1.F
  FV10.8 -> 4F1.A
  FV10.9 -> 5T4
  FV11.0 -> 4F2.A
  FV11.1 -> 4F2.A
  FV11.2 -> 4F2.B
  FV11.3 -> 4F2.C
  FV12.0 -> 4F3.A
  FV12.1 -> 4F3.B, 5T3
  FV12.2 -> none
  FV13.0 -> 5T1
  FV13.1 -> 5T2, 5T3
  BR20.0 -> 6L1.A
  BR20.1 -> 6L1.B
  BR20.2 -> 6L1.A
  BR21.0 -> 6L2
  BR21.1 -> 6L2
  """

const isolation_list = """
  # Fevers that need a side room
  FV10.* except FV10.8, FV10.9
  FV11.0-FV11.2
  FV12
  BR20.2
  """

pub const book = Rulebook {
  rules: [
    Rule { id: 1, name: "Isolation alert", list: isolation_list },
    Rule { id: 2, name: "Lung clinic recall", list: "BR2? except BR21.2" },
  ],
}
