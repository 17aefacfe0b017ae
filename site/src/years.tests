import codec
import test_tabs { css, open_tab }
import ./helpers { messages, text_of }

// The loggerheads with the nets at 60%, as the page wrote them before protections had years.
const old_study = """
  \{"species":"loggerhead","survival":\{"points":[\{"age":0,"low":400,"best":450,"high":500},
  \{"age":1,"low":670,"best":700,"high":730},\{"age":8,"low":735,"best":750,"high":765},
  \{"age":16,"low":775,"best":790,"high":805},\{"age":24,"low":790,"best":810,"high":830},
  \{"age":38,"low":810,"best":830,"high":850},\{"age":54,"low":760,"best":800,"high":840}]},
  "breeding":\{"points":[\{"age":1,"low":0,"best":0,"high":0},\{"age":21,"low":0,"best":0,"high":0},
  \{"age":27,"low":120,"best":140,"high":160},\{"age":40,"low":140,"best":170,"high":200},
  \{"age":54,"low":120,"best":160,"high":200}]},"adults_today":4000,"plan":[
  \{"id":0,"name":"Guard the nests","youngest":0,"oldest":0,"maximum":90,"effort":0},
  \{"id":1,"name":"Keep adults out of nets","youngest":22,"oldest":54,"maximum":90,"effort":60},
  \{"id":2,"name":"Protect feeding grounds","youngest":8,"oldest":21,"maximum":35,"effort":0}]}
  """

test "in an old save or link, every protection starts in year 1 and lasts for good" with test_tabs {
  tab = open_tab("/")
  if each(true, false) {
    tab.store(:local, "turtle-studies", "\{\"studies\":[{old_study}]}")
  } else {
    tab.visit("/#study={codec.base64_url(old_study)}")
  }

  expect tab.texts(css("#readout strong")) == ["5,030", "1,930"]
  expect text_of(tab, "#rate") == "+0.3%" and messages(tab).is_empty()
}

test "saved years that are out of range or out of order aren't read" {
  expect json.try_decode<Years>(`{"first":6,"last":6}`) == Years { first: 6, last: 6 }
  saved = each(`{"first":0}`, `{"first":101}`, `{"last":101}`, `{"first":6,"last":5}`)
  expect json.try_decode<Years>(saved) is none
}
