import test_tabs
import ./helpers {
  backs, come_back_at, dialogs, enter, open_at_nine, shown, tap, totals, water_question,
}

with test_tabs

// A test can't kill its browser, so this takes away what a kill can, which is all that's in :local.
test "the pets, prices, van, water and start outlast a browser that's killed" {
  tab = open_at_nine()
  tap(tab, ["Remove Biscuit", "1 pet", "Settings"])
  enter(tab, "Call-out in dollars", "40")
  tab.click("Done")
  enter(tab, "Liters left", "30")
  enter(tab, "Start", "14:00")
  for key in tab.stored_keys(:local) { tab.store(:local, key, none, is_heard: false) }

  tab.reload()
  expect totals(tab) == ["$211", "4:21 PM", "38 L"] and tab.value("Liters left") == "30"
}

const earlier_save = `{"house_number":0,"visit":{"pets":[{"id":3,"name":"Pickle","species":"dog",`
  + `"size":"small","coat":"smooth","fur":"brown","services":["bath","nail_trim"],"mats":"clear",`
  + `"is_hand_dried":false,"is_postponed":false}],"next_id":4},`
  + `"tank":{"capacity":200,"remaining":60},"limits":{"room":2,"can_bathe_while_drying":true},`
  + `"prices":{"call_out":15,"changed":[["nails",20]]}}`

test "an earlier version's save is carried on from, and doesn't come back afterward" {
  tab = test_tabs.open_blank_tab()
  tab.store(:local, "curbside", earlier_save)
  tab.store(:local, "curbside.start", "840")
  tab.visit("/")
  expect totals(tab) == ["$70", "2:41 PM", "12 L"]

  tap(tab, ["Next house", "Visit done", "Add a dog", "Small", "Nail trim"])
  tab.reload()
  expect totals(tab) == ["$70", "9:41 AM", "12 L"] and tab.value("Liters left") == "48"
}

const warning =
  "What was saved here couldn't be read. Check the pets, prices and water before you quote."

test "she's told when her save gives way to the example's prices and water" {
  tab = test_tabs.open_tab("/")
  tab.store(:unsent, "curbside", earlier_save.replace("small", "tiny"))
  tab.reload()
  expect tab.value("Liters left") == "150" and tab.is_visible(warning)
}

test "wherever and whenever a save turns up, it's used, or else a warning stays until dismissed" {
  set_time_limit(120s)
  text = each(
    earlier_save,
    earlier_save.first_bytes(100),
    earlier_save.replace("nail_trim", "massage"),
    earlier_save.replace(`"remaining":60`, `"remaining":201`),
  )
  tab = test_tabs.open_tab("/")
  tab.store(each(test_tabs.TabStorageArea.local, :unsent), "curbside", text)
  if each(true, false) { tab.reload() }
  tab.click("Teeth")
  test_tabs.wait(20s)
  expect (tab.value("Liters left") == "60") == (text == earlier_save)
  expect tab.is_visible(warning) == (text != earlier_save)

  tab.reload()
  expect not tab.is_visible(warning)
}

test "an earlier version's save counts as having a level" {
  tab = test_tabs.open_tab("/")
  tab.store(each(test_tabs.TabStorageArea.local, :unsent), "curbside", earlier_save)
  tab.reload()
  tab.click("Show quote")
  expect dialogs(tab) == ["Your quote"]
}

test "she's asked for the water after a lost save, even if an earlier one takes its place" {
  set_time_limit(120s)
  tab = test_tabs.open_tab("/")
  enter(tab, "Liters left", "100")
  if each(true, false) { tab.store(:local, "curbside", earlier_save) }
  tab.store(:unsent, "curbside", earlier_save.first_bytes(100))
  if each(true, false) { tab.reload() }
  tab.click("Teeth")
  tab.reload()
  tab.click("Show quote")
  expect dialogs(tab) == [water_question]
  tab.click("Confirm")
  tab.reload()
  tab.click("Show quote")
  expect dialogs(tab) == ["Your quote"]
}

test "a browser that can't save still takes her level, and quotes" {
  tab = test_tabs.open_tab("/")
  if each(true, false) {
    tab.store(:unsent, "curbside", earlier_save.first_bytes(100))
  }

  tab.set_storage_full(true)
  tap(tab, ["Teeth", "Show quote", "Confirm", "Close", "Paw balm", "Show quote"])
  expect dialogs(tab) == ["Your quote"] and totals(tab)[0] == "$316"
}

test "an earlier save that takes a lost one's place isn't quoted from, even as it stands" {
  tab = test_tabs.open_tab("/")
  tab.store(:local, "curbside", earlier_save)
  tab.store(:unsent, "curbside", earlier_save.first_bytes(100))
  tab.reload()
  tab.click("Show quote")
  expect dialogs(tab) == [water_question] and tab.value("Liters in the tank") == "60"
}

// Pickle went ahead at 9:00 on the day that a test begins, and +5 min was tapped twice at 9:20.
const save_with_extra_minutes = earlier_save.first_bytes(earlier_save.size - 1)
  + `,"agreement":{"start":30064860,"terms":{"promises":[{"pet_id":3,"name":"Pickle","dollars":55,`
  + `"step_dollars":[["fetch",0],["nails",20],["ears",5],["brush",5],["shampoo",18],["dry",7],`
  + `["hand_back",0]],"back_at":41}],"call_out":15,"dollars":70,"minutes":41},"bookings":[{"job":`
  + `{"prep":15,"bath":18,"dryer":16,"finish":2},"prep_at":0,"bath_at":15,"finish_at":49}],`
  + `"delays":[{"pet_id":3,"step":"shampoo"},{"pet_id":3,"step":"shampoo"}],"changed_at":20,`
  + `"level_given_at":0}}`

test "a save from before delays had minutes opens with its extra ones" {
  tab = test_tabs.open_tab("/")
  come_back_at(tab, 9, 25)
  tab.store(:unsent, "curbside", save_with_extra_minutes)
  tab.reload()
  expect shown(tab, ".run-sheet td:has(.extra)") == ["18 (10 extra)"] and backs(tab) == ["9:51 AM"]
}

// Three dogs went ahead at 9:00 with 200 L, and +5 min was tapped at 9:09. Planning again after
// −5 min would bring Dog 2 back at 10:03.
const save_with_a_kept_plan =
  `{"house_number":1,"visit":{"pets":[{"id":1,"name":"","species":"dog","size":"large",`
    + `"coat":"smooth","fur":"cream","services":["tidy_up"],"mats":"clear","is_hand_dried":false,`
    + `"is_postponed":false},{"id":2,"name":"","species":"dog","size":"medium","coat":"smooth",`
    + `"fur":"brown","services":["deshed"],"mats":"clear","is_hand_dried":false,`
    + `"is_postponed":false},{"id":3,"name":"","species":"dog","size":"medium","coat":"smooth",`
    + `"fur":"gray","services":["bath"],"mats":"clear","is_hand_dried":false,"is_postponed":false}],`
    + `"next_id":4},"tank":{"capacity":200,"remaining":200},"is_level_assumed":false,`
    + `"limits":{"room":2,"can_bathe_while_drying":false},"prices":{"call_out":15,"changed":[]},`
    + `"agreement":{"start":30064860,"terms":{"promises":[{"pet_id":1,"name":"Dog 1","dollars":43,`
    + `"step_dollars":[["fetch",0],["nails",19],["brush",8],["tidy",16],["hand_back",0]],`
    + `"back_at":93},{"pet_id":2,"name":"Dog 2","dollars":59,"step_dollars":[["fetch",0],["brush",6],`
    + `["shampoo",23],["condition",8],["dry",9],["rake",13],["hand_back",0]],"back_at":53},`
    + `{"pet_id":3,"name":"Dog 3","dollars":43,"step_dollars":[["fetch",0],["ears",5],["brush",6],`
    + `["shampoo",23],["dry",9],["hand_back",0]],"back_at":95}],"call_out":15,"dollars":160,`
    + `"minutes":95},"bookings":[{"job":{"prep":18,"bath":0,"dryer":0,"finish":12},"prep_at":68,`
    + `"bath_at":88,"finish_at":88},{"job":{"prep":8,"bath":19,"dryer":20,"finish":11},"prep_at":0,`
    + `"bath_at":8,"finish_at":57},{"job":{"prep":11,"bath":10,"dryer":20,"finish":2},"prep_at":36,`
    + `"bath_at":47,"finish_at":86}],"delays":[{"pet_id":2,"step":"shampoo","minutes":5}],`
    + `"changed_at":9,"level_given_at":0,"bookings_before_taps":[{"job":{"prep":18,"bath":0,`
    + `"dryer":0,"finish":12},"prep_at":63,"bath_at":81,"finish_at":81},{"job":{"prep":8,"bath":14,`
    + `"dryer":20,"finish":11},"prep_at":0,"bath_at":8,"finish_at":42},{"job":{"prep":11,"bath":10,`
    + `"dryer":20,"finish":2},"prep_at":31,"bath_at":53,"finish_at":93}]}}`

test "a save with a plan from before her taps opens, and can go back to that plan" {
  tab = test_tabs.open_tab("/")
  come_back_at(tab, 9, 11)
  tab.store(:unsent, "curbside", save_with_a_kept_plan)
  tab.reload()
  expect totals(tab) == ["$160", "10:40 AM", "44 L"] and tab.value("Liters left") == "200"
  expect shown(tab, ".run-sheet td:has(.extra)") == ["15 (5 extra)"]
  tab.click("−5 min")
  expect backs(tab) == ["9:53 AM", "10:33 AM", "10:35 AM"]
}

test "saved data that breaks a rule isn't used" {
  tab = open_at_nine()
  tab.store(:local, "curbside", `{"tank": {"capacity": 100, "remaining": 100}}`)
  expect tab.value("Liters left") == "100"
  tab.store(:local, "curbside", `{"tank": {"capacity": 100, "remaining": 101}}`)
  tab.reload()
  expect tab.value("Liters left") == "150"
}

test "a new pet isn't mixed up with one in a save that has lost count of its ids" {
  tab = open_at_nine()
  tab.store(:local, "curbside", `{"visit": {"pets": [{"id": 1, "services": ["teeth"]}]}}`)
  tab.reload()
  tab.click("Add a cat")
  expect shown(tab, ".tab-price") == ["$10", "$42"]
  tab.click("Paw balm")
  expect shown(tab, ".tab-price") == ["$10", "$47"]
}
