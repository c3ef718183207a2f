// Why a few trials in a panel stand for all the students who come to it.
part of slips

// Whether these are the range's own ends, and the guides within it.
spec fn are_trials(keys: [Amount], panel: Panel, entering: Range) -> Bool {
  keys.has(entering.least) and keys.has(entering.greatest) and every guide in panel.guides {
    if entering.holds(guide.key) { keys.has(guide.key) }
  }
}

// Returns the nearest trials on each side of a key.
spec fn neighbors(panel: Panel, entering: Range, key: Amount) -> (Amount, Amount) {
  below = panel.guides.last_where(guide => guide.key <= key)?.key else entering.least
  above = panel.guides.first_where(guide => guide.key >= key)?.key else entering.greatest
  (max(below, entering.least), min(above, entering.greatest))
}

spec fn is_enclosed_by(keys: [Amount], panel: Panel, key: Amount, setting: Amount) -> Bool {
  any low in keys {
    any high in keys {
      is_enclosed(
        leads_to(panel, low, setting),
        leads_to(panel, key, setting),
        leads_to(panel, high, setting),
      )
    }
  }
}

proof fn trials_enclose(
  keys: [Amount],
  panel: Panel,
  entering: Range,
  key: Amount,
  setting: Amount,
) {
  require are_trials(keys, panel, entering), entering.holds(key)
  claim is_enclosed_by(keys, panel, key, setting)

  if keys.has(key) { return }
  (low, high) = neighbors(panel, entering, key)
  prove keys.has(low) and keys.has(high)
  guides_never_cross(panel)
  leads_keep_their_order(panel.table, panel.guides, low, key, high, setting)
}
