import server/scenarios
import ./scenes {
  approve, draft, lind_poster, log_in, save_agreement, save_europe, with_lind, with_server,
}

with scenarios

test "every paged list gives 50 items unless it's asked for 1 to 200" {
  with_lind((olga, cato) => {
    expect save_europe(olga).status() == 200
    for _ in 0..51 {
      expect approve(olga, draft(cato, lind_poster()), 1).status() == 200
    }

    for number in 0..50 {
      expect save_agreement(olga, "a{number}", 0, []).status() == 200
    }

    for (path, items) in [
      ("/records?", "records"),
      ("/collection?region=eu&use=display&", "records"),
      ("/agreements?", "agreements"),
      ("/agreements/lind/records?", "records"),
      ("/upcoming?through=2029-07-01&", "events"),
    ] {
      first = cato.get(path)
      second = cato.get("{path}from={first.text_at("next")}")
      expect first.int_at("{items}.size") == 50 and second.int_at("{items}.size") == 1
      expect not second.contains(`"next"`)

      whole = cato.get("{path}limit=200")
      expect whole.int_at("{items}.size") == 51 and not whole.contains(`"next"`)
      for i in 0..50 {
        expect whole.json_at("{items}.{i}") == first.json_at("{items}.{i}")
      }

      expect whole.json_at("{items}.50") == second.json_at("{items}.0")

      for limit in [0, 201] { expect cato.get("{path}limit={limit}").status() == 400 }
    }
  })
}

test "of several bad values, a 400 names a malformed escape, and otherwise the first field" {
  with_server(() => {
    ada = log_in("ada")
    for (path, field) in [
      ("/upcoming?region=EU&from=%ff", "from"),
      ("/upcoming?limit=0&region=EU", "region"),
      ("/records?limit=0&q=%ff", "q"),
      ("/records?q=a&q=b&limit=0", "limit"),
    ] {
      refusal = ada.get(path)
      expect refusal.status() == 400 and refusal.text_at("field") == field
    }
  })
}
