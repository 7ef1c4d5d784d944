// Helpers that the scenes share.
import test_tabs { BrowserTab, css }
import server/scenarios { TestClient }
import ./catalog { Listing }
import ./people { invited }
import ./stock

// Returns Lee, a lead, who has loaded the sample stock.
pub fn lead_with_stock() -> TestClient {
  lee = invited("Lee", :lead).0
  lee.send(Server.stock.load_samples())
  lee
}

pub fn listed(viewer: TestClient, tag: Str) -> Listing {
  copy (viewer.send(Server.catalog.list()).first_where(it => it.tag == tag)
    else panic("no such part"))
}

// The texts in one column of the screen's table, counting from 1.
pub fn column_of(tab: BrowserTab, number: Int) -> List<Text> {
  tab.texts(css("tbody tr > :nth-child({number})"))
}
