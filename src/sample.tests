import test_tabs { css }
import server/scenarios
import ./helpers/accounts { invited, signed_in }
import ./helpers/yards { rising_book_only }
import ./main { play }

test "a director fills an empty terminal with sample data" with scenarios, test_tabs {
  play(() => {
    tab = signed_in("director").open_tab("/")
    tab.click("Load sample data")
    tab.click("Load it")
    expect tab.count(css("tbody tr")) == 5 and not tab.is_visible("Load sample data")
  })
}

test "staff can't load the sample data, and nobody can add it to real data" with scenarios {
  play(() => {
    expect invited("sam", :staff).0.send(Server.sample.load()) fails e
      and e.message == "Only a director can load the sample data."
    expect rising_book_only().send(Server.sample.load()) fails e
      and e.message.contains("only be loaded before")
  })
}
