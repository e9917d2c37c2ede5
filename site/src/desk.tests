import test_tabs { open_tab }
import ./clerk { counts, open_saved, open_with, press_each, sort_up_to, title }

with test_tabs

test "a reload keeps a half-answered letter, the trays and undo" {
  tab = open_tab("/")
  sort_up_to(tab, 12)
  tab.press("b")
  tab.reload()
  expect title(tab) == "Who is it for?" and counts(tab) == "0 2 1 2 1 4 1"
  tab.press("u")
  expect title(tab) == "Which street is it?"
}

// The page wrote this, byte for byte. The clerk's own letter has had W and 1, and the next one X.
const todays_save = [
  `{"bag":1,"position":1,"entries":[`,
  `{"stet_version":4,"letter":{"name":"Kit Lowe","number":"[1]1","street":"Church Street","zone":"3","day":"08","month":6,"note":"","home":"unknown","style":7},"replies":["look_wider",{"throw":"wren"}],"had_moved_answers":false,"had_cut_offers":false,"had_no_short_forms":false},`,
  `{"stet_version":4,"letter":{"name":"Edith Crane","number":"1[4]","street":"[Mi]ll Lane","zone":"?","day":"04","month":6,"note":"","home":{"door":{"number":14,"street":"Mill Lane","zone":1,"route":"wren"}},"style":0},"replies":["cannot_read"],"had_moved_answers":false,"had_cut_offers":false,"had_no_short_forms":false},`,
  `{"stet_version":4,"letter":{"name":"Arthur Bloom","number":"[2]2","street":"Market [Str]eet","zone":"[4]","day":"05","month":6,"note":"","home":{"door":{"number":22,"street":"Market Street","zone":4,"route":"robin"}},"style":1},"replies":[],"had_moved_answers":false,"had_cut_offers":false,"had_no_short_forms":false},`,
  `{"stet_version":4,"letter":{"name":"Dr Wynn Hale","number":"[3]4","street":"High Street","zone":"","day":"07","month":6,"note":"","home":{"door":{"number":34,"street":"High Street","zone":2,"route":"robin"}},"style":2},"replies":[],"had_moved_answers":false,"had_cut_offers":false,"had_no_short_forms":false},`,
  `{"stet_version":4,"letter":{"name":"Ida Pell","number":"7","street":"Pear Row","zone":"[1]","day":"08","month":6,"note":"","home":{"door":{"number":9,"street":"Rope Walk","zone":4,"route":"gull"}},"style":3},"replies":[],"had_moved_answers":false,"had_cut_offers":false,"had_no_short_forms":false},`,
  `{"stet_version":4,"letter":{"name":"Ruth Tanner","number":"6","street":"Mill Lane","zone":"3","day":"11","month":6,"note":"by the duck pond","home":{"door":{"number":6,"street":"Mill Road","zone":3,"route":"heron"}},"style":4},"replies":[],"had_moved_answers":false,"had_cut_offers":false,"had_no_short_forms":false},`,
  `{"stet_version":4,"letter":{"name":"Tom Ashby","number":"21","street":"Quay Side","zone":"4","day":"1[7]","month":6,"note":"","home":{"door":{"number":21,"street":"Quay Side","zone":4,"route":"gull"}},"style":5},"replies":[],"had_moved_answers":false,"had_cut_offers":false,"had_no_short_forms":false},`,
  `{"stet_version":4,"letter":{"name":"Captain Orr","number":"88","street":"Quay Side","zone":"4","day":"18","month":6,"note":"","home":"nowhere","style":6},"replies":[],"had_moved_answers":false,"had_cut_offers":false,"had_no_short_forms":false},`,
  `{"stet_version":4,"letter":{"name":"A[v]a Quill","number":"55","street":"High Street","zone":"2","day":"20","month":6,"note":"","home":{"door":{"number":4,"street":"Well Street","zone":4,"route":"gull"}},"style":7},"replies":[],"had_moved_answers":false,"had_cut_offers":false,"had_no_short_forms":false},`,
  `{"stet_version":4,"letter":{"name":"Ivo Pell","number":"7","street":"Pe[ar] Row","zone":"1","day":"21","month":6,"note":"","home":{"door":{"number":7,"street":"Pear Row","zone":1,"route":"wren"}},"style":8},"replies":[],"had_moved_answers":false,"had_cut_offers":false,"had_no_short_forms":false},`,
  `{"stet_version":4,"letter":{"name":"Bea Holloway","number":"9","street":"Ro?e Walk","zone":"[4]","day":"22","month":6,"note":"","home":{"door":{"number":9,"street":"Rope Walk","zone":4,"route":"gull"}},"style":9},"replies":[],"had_moved_answers":false,"had_cut_offers":false,"had_no_short_forms":false},`,
  `{"stet_version":4,"letter":{"name":"Owen Pike","number":"5","street":"Chaple Street","zone":"2","day":"22","month":6,"note":"","home":{"door":{"number":5,"street":"Chapel Street","zone":2,"route":"lark"}},"style":10},"replies":[],"had_moved_answers":false,"had_cut_offers":false,"had_no_short_forms":false},`,
  `{"stet_version":4,"letter":{"name":"Hugh M[ars]h","number":"26","street":"[M]ill Lane","zone":"","day":"23","month":6,"note":"","home":{"door":{"number":5,"street":"Peat Row","zone":3,"route":"heron"}},"style":11},"replies":[],"had_moved_answers":false,"had_cut_offers":false,"had_no_short_forms":false}]}`,
].join("")

test "a shift is stored as it always has been in this version" {
  tab = open_with("[1]1", "Church Street", "3")
  press_each(tab, "w 1 enter x")
  expect tab.stored(:local, "shift") == todays_save
}

test "a shift that was stored in this version opens where it was, with every answer to undo" {
  tab = open_saved(todays_save)
  expect title(tab) == "Which zone is it?" and counts(tab) == "11 1 0 0 0 0 0"
  press_each(tab, "u u")
  expect title(tab) == "Which house number is it?" and counts(tab) == "12 0 0 0 0 0 0"
  tab.press("u")
  expect title(tab) == "Routed without asking: Heron"
}

test "two tabs share one desk" {
  (first, second) = (open_tab("/"), open_tab("/"))
  first.press("b")
  second.press("a")
  expect title(second) == "That settles it: Wren"
  second.press("enter")
  expect counts(first) == "10 1 0 1 0 0 0"
}

test "a save that has been tampered with can't skip a letter, and one that's ruined starts afresh" {
  tab = open_tab("/")
  press_each(tab, "x")
  saved = tab.stored(:local, "shift") else panic("nothing was saved")
  expect saved.contains(`"position":0`)
  tab.store(:local, "shift", saved.replace(`"position":0`, `"position":9`))
  tab.reload()
  expect title(tab) == "Which zone is it?"
  tab.store(:local, "shift", "nonsense")
  tab.reload()
  expect title(tab) == "Which street is it?"
}

test "a save that can't be read gives bag 1, and is put aside at the next save" {
  unreadable = each(`{"bag":3,"posi`, todays_save.replace(`version":4`, `version":9`))
  tab = open_saved(unreadable)
  expect counts(tab) == "11 0 0 0 0 0 0" and tab.stored(:local, "shift") == unreadable
  tab.press("b")
  expect tab.stored(:local, "shift.unread") == unreadable
}
