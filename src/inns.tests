import test_tabs { css }
import server/scenarios
import ./account { signed_in }
import ./main { play }

test "inns are listed by their distance from the start" with scenarios, test_tabs {
  play(() => {
    tab = signed_in("admin").open_tab("/route")
    expect tab.is_visible("No inns are listed yet.")
    for (name, km) in [("De Molen", "100"), ("De Zwaan", "31.5")] {
      tab.click("Add an inn")
      tab.type("Name", name)
      tab.type("Town", "Edam")
      tab.type("Kilometers from the start", km)
      tab.click("Save")
    }

    expect tab.texts(css("tbody strong")) == ["De Zwaan", "De Molen"]
    expect tab.texts(css("tbody .distance")) == ["31.5 km", "100 km"]
  })
}
