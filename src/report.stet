// Writes amended orders for people to read.
import printf
import unicode
import ./amendment { Amendment, Extension, Order }
import ./changes { Change, Kind }
import ./pricing { Band, Fee }

pub fn text(amended: Amendment) -> Text {
  amended.orders.map(order => order_text(order, amended)).join("\n")
}

fn order_text(order: Order, amended: Amendment) -> Text {
  var basis = "Source revised on {amended.revised_on}. {amended.currency} {order.rate} a word"
  if order.relay is some(relay) {
    basis.add(", from {relay.language}, counted at {relay.length_percent}% of the source's words")
  }

  heading = "Amended order {order.purchase_order}: {order.language}, {order.translator}"
  sections = [
    lines([heading, basis, summary(order.passages)]),
    passages_table(order.passages),
    fee_table(order.fee, amended.currency),
    lines([deadline_line(order.extension)]),
  ]
  sections.filter(section => not section.is_empty()).join("\n")
}

// Names come from the job, so they mustn't be able to add lines of their own to an order.
fn lines(texts: [Text]) -> Text {
  texts.map(line => "{printf.replace_control_chars(line)}\n").join("")
}

fn summary(passages: [Change]) -> Text {
  var counts = List<Text>()
  for kind in Kind.all {
    count = passages.count(change => change.kind == kind)
    if count > 0 or not kind.is_group() { counts.push("{count} {kind.name}") }
  }

  "Passages: {counts.join(", ")}"
}

// Leaves out the unchanged passages.
fn passages_table(passages: [Change]) -> Text {
  var rows: List<List<Text>> = [["Old", "New", "Change", "Done", "Credited", "Words by band"]]
  for change in passages {
    if change.kind is :unchanged { continue }
    rows.push([
      numbers_cell(change.old_numbers()),
      numbers_cell(change.new_numbers()),
      change_name(change),
      change.was.map(was => "{was.done_words}/{was.words}") else "-",
      change.was.map(was => "{was.credited_words}") else "-",
      if change.bands.is_empty() {
        "-"
      } else {
        change.bands.map(share => "{share.words} {band_name(share.band)}").join(", ")
      },
    ])
  }

  if rows.size == 1 { return "" }
  unicode.format_table(rows, [:left, :left, :left, :right, :right])
}

fn numbers_cell(numbers: [Text]) -> Text {
  if numbers.is_empty() { "-" } else { numbers.join("+") }
}

fn change_name(change: Change) -> Text {
  var name: Text = if change.is_moved and change.kind is not :moved { "moved and " } else { "" }
  name.add(change.kind.name)
  if change.similarity is some(percent) and percent < 100 { name.add(", {percent}% alike") }
  name
}

fn band_name(band: Band) -> Text {
  match band {
    :carried_over => "carried over"
    :discounted(discount) => "at {discount.pay_percent}% ({discount.min_similarity}%+ alike)"
    :full_rate => "at the full rate"
  }
}

fn fee_table(fee: Fee, currency: Str) -> Text {
  var rows: List<List<Text>> = [
    ["", "Words", currency],
    ["Agreed fee", "{fee.agreed_words}", "{fee.agreed}"],
    ["Credit for work not done", "{fee.credited_words}", "{-fee.credit}"],
  ]
  for charge in fee.charges {
    if charge.words == 0 { continue }
    rows.push(["New version, {band_name(charge.band)}", "{charge.words}", "{charge.amount}"])
  }

  if fee.top_up is some(amount) { rows.push(["Top-up to the minimum charge", "", "{amount}"]) }
  rows.push(["Amended fee", "", "{fee.amended}"])
  unicode.format_table(rows, [:left, :right, :right])
}

fn deadline_line(extension: Extension) -> Text {
  if extension.working_days == 0 { return "Deadline: {extension.amended_deadline}, as agreed" }

  days = extension.working_days.with_noun("working day", "working days")
  var line = "Deadline: {extension.amended_deadline}, was {extension.agreed_deadline} ({days} more"
  if extension.waiting_days > 0 { line.add(", {extension.waiting_days} of them for the relay") }
  "{line})"
}
