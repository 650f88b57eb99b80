// The rules about a shopper's checkout. answers.stet says what counts as one edit.
part of state

fn checkout_rules(before: State, after: State, edit tx: Tx) {
  only_own_checkout = after.checkouts.all_changes(before.checkouts, (shopper, _, stored) => {
    shopper == tx.user_id and (stored is none or stored?.owner == shopper)
  })

  kept_own_checkout = tx.keeps_rule("a shopper changes only her own checkout", only_own_checkout)
  proved require kept_own_checkout

  is_ordering = has_new_order(before, after)
  answers_survive = all_edits(before, after, (was, edited) => {
    if is_ordering { answers.keeps_details(was, edited) } else { answers.is_one_edit(was, edited) }
  })

  kept_answers = tx.keeps_rule("an edit to one answer leaves her other answers", answers_survive)
  proved require kept_answers
}
