// These tests run the real server. scenes.tests has their helpers.
import server/scenarios { anonymous }
import ./scenes { europe, log_in }

with scenarios

fn with_server(scene: fn()) { scenarios.run(main, settings: scenes.admin_settings, scene) }

// ## Regions

test "a region's periods are set by staff, and checked" {
  with_server(() => {
    ada = log_in("ada")
    expect anonymous().put("/regions/eu", europe).status() == 401
    expect ada.put("/regions/eu", europe).int_at("periods.size") == 4
    expect ada.put("/regions/EU", europe).status() == 404
    expect ada.put("/regions/eu", europe.replace("70", "-1")).status() == 400
    expect ada.put("/regions/eu", europe.replace("publication", "death")).status() == 400
  })
}
