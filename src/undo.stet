// What the store does with its history.
part of store

// This never reads the history, so it works however damaged that is.
pub fn Store.forget(take self) -> Commit { (take @pages).commit(Revision { history: History {} }) }
