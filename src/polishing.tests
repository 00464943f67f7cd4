import ./helpers { fable_of }
import ./samples { fox_and_crow, lion_and_mouse }

test "polishing cuts a needless storm and a bystander" {
  padded = Plot {
    roles: [Role { species: :goat, nature: :thrifty }] + fox_and_crow().roles,
    mishap: Mishap { kind: :storm, victim: 2 },
  }

  draft = fable_of(Tale(padded), :heed_flattery, :lose_food)
  expect polish(draft).tale.plot == fox_and_crow()
}

test "polishing keeps the mishap that the moral needs, and who holds whom" {
  padded = Plot { ..lion_and_mouse(), has_basket: true }
  draft = fable_of(Tale(padded), :show_mercy, :find_help)
  expect polish(draft).tale.plot == lion_and_mouse()
}

test "the seats close up when an animal goes" {
  crowded = Plot {
    roles: [
      Role { species: :owl, nature: :wise },
      Role { species: :lion, nature: :kind },
      Role { species: :mouse, nature: :thrifty, start: :held_by(1) },
    ],
    mishap: Mishap { kind: :net, victim: 1 },
  }

  expect without_seat(crowded, 0) == lion_and_mouse()
}

test "polishing cuts a bully who has nothing to do with the moral" {
  needed = [
    Role { species: :mouse, nature: :timid },
    Role { species: :hare, nature: :vain, start: :homeless },
  ]
  padded = Plot { roles: needed + [Role { species: :cat, nature: :sly }] }
  draft = fable_of(Tale(padded), :take_in, :win_friend)
  expect dealing_count(draft.tale) > 1 and polish(draft).tale.plot == Plot { roles: needed }
}
