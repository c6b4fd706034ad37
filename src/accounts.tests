import server/scenarios { anonymous }
import ./scenes { europe, hire, with_server }

with scenarios

test "only the admin adds staff, and a disabled account stops working" {
  with_server(() => {
    (ada, olga) = (scenes.log_in("ada"), hire("olga", "officer"))
    expect anonymous().post("/staff", scenes.account("eve", "officer")).status() == 401
    expect olga.post("/staff", scenes.account("eve", "officer")).status() == 403
    expect ada.post("/staff", scenes.account("olga", "cataloger")).status() == 409
    expect ada.post("/staff", scenes.account("eve", "admin")).status() == 400

    staff = ada.get("/staff")
    expect staff.int_at("staff.size") == 2 and staff.text_at("staff.1.role") == "officer"
    expect olga.delete("/staff/{staff.text_at("staff.0.id")}").status() == 403
    expect ada.delete("/staff/{staff.text_at("staff.0.id")}").status() == 400
    expect ada.delete("/staff/nobody").status() == 404
    expect ada.delete("/staff/{staff.text_at("staff.1.id")}").status() == 204
    expect olga.put("/regions/eu", europe).status() == 401
  })
}

test "logging out ends just the session that it's sent with" {
  with_server(() => {
    (first, second) = (hire("cato", "cataloger"), scenes.log_in("cato"))
    expect first.post("/logout", "").status() == 204
    expect first.get("/records").status() == 401 and second.get("/records").status() == 200
  })
}

test "staff can replace the password that the admin gave them" {
  with_server(() => {
    change = `{"old_password": "cato password", "new_password": "only cato knows"}`
    expect hire("cato", "cataloger").put("/me/password", change).status() == 200
    expect anonymous().post("/login", "name=cato&password=cato+password", :form).status() == 401
    expect anonymous().post("/login", "name=cato&password=only+cato+knows", :form).status() == 200
  })
}
