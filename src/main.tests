// These tests run the real server. scenes.tests has their helpers.
import server/scenarios { anonymous }
import ./scenes { account, europe, hire, log_in }

with scenarios

fn with_server(scene: fn()) { scenarios.run(main, settings: scenes.admin_settings, scene) }

// ## Accounts

test "only the admin adds staff, and a disabled account stops working" {
  with_server(() => {
    (ada, olga) = (log_in("ada"), hire("olga", "officer"))
    expect anonymous().post("/staff", account("eve", "officer")).status() == 401
    expect olga.post("/staff", account("eve", "officer")).status() == 403
    expect ada.post("/staff", account("olga", "cataloger")).status() == 409
    expect ada.post("/staff", account("eve", "admin")).status() == 400

    staff = ada.get("/staff")
    expect staff.int_at("staff.size") == 2 and staff.text_at("staff.1.role") == "officer"
    expect olga.delete("/staff/{staff.text_at("staff.0.id")}").status() == 403
    expect ada.delete("/staff/{staff.text_at("staff.0.id")}").status() == 400
    expect ada.delete("/staff/nobody").status() == 404
    expect ada.delete("/staff/{staff.text_at("staff.1.id")}").status() == 204
    expect olga.put("/regions/eu", europe).status() == 401
  })
}

test "staff can replace the password that the admin gave them" {
  with_server(() => {
    change = `{"old_password": "cato password", "new_password": "only cato knows"}`
    expect hire("cato", "cataloger").put("/me/password", change).status() == 200
    expect anonymous().post("/login", "name=cato&password=cato+password", :form).status() == 401
    expect anonymous().post("/login", "name=cato&password=only+cato+knows", :form).status() == 200
  })
}

// ## Regions

test "a region's periods are set by an officer, and checked" {
  with_server(() => {
    olga = hire("olga", "officer")
    expect hire("cato", "cataloger").put("/regions/eu", europe).status() == 403
    expect anonymous().put("/regions/eu", europe).status() == 401
    expect olga.put("/regions/eu", europe).int_at("periods.size") == 4
    expect olga.put("/regions/EU", europe).status() == 404
    expect olga.put("/regions/eu", europe.replace("70", "-1")).status() == 400
    expect olga.put("/regions/eu", europe.replace("publication", "death")).status() == 400
  })
}
