import test_tabs { BrowserTab, css }

// The distances that are written under the parts, from left to right.
pub fn readings(tab: BrowserTab) -> Text { tab.texts(css(".reading")).join(" ") }
