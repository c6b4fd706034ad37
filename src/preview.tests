import server/scenarios { anonymous }
import ./scenes { draft, europe, log_in, poster, with_server }

with scenarios

test "a preview says what a draft would allow on any day, layer by layer" {
  with_server(() => {
    ada = log_in("ada")
    expect ada.put("/regions/eu", europe).status() == 200
    path = "/records/{draft(ada, poster)}/preview?region=eu&use=display"
    expect anonymous().get(path).status() == 401
    expect ada.get(path).int_at("shown.photographs.0.size.up_to") == 800

    later = ada.get("{path}&on=2030-01-01")
    expect later.int_at("shown.photographs.size") == 0
    expect later.text_at("layers.0.free_from") == "2030-01-01"
    expect later.text_at("layers.1.free_from") == "2032-01-01"
    expect later.text_at("layers.1.allows") == "nothing"
    expect later.json_at("layers.2")
      == `{"part":"front","name":"Studio photograph","allows":"any_size"}`
  })
}
