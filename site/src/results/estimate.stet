// The price of the job. Rates belong to the illustrator, so they're kept apart from any one job.
import locale
import storage
import ../desk
import ../rules/plan { Plan }
import ../rules/quote { Kind, Money, Rate, Rates, count_of, subtotal, total }

live rates = storage.slot("rates", Rates {})

fn set_rate(kind: Kind, rate: Rate) { @rates.change(it => it.per(kind) = rate) }

fn shown(amount: Money) -> Text { locale.number(amount, decimals: 2) }

pub fn price_of(plan: Plan) -> Text { shown(total(plan.figures, @rates.value)) }

pub view Estimate() {
  <section aria-labelledby="estimate-title">
    <header>
      <h2 id="estimate-title">"Estimate"</h2>
      <b class="total">{price_of(desk.plan)}</b>
    </header>
    if @rates.is_unreadable {
      <p class="alert warning" role="alert">"Your rates couldn't be read, so these are samples."</p>
    }
    <div class="kinds">
      for kind in Kind.all {
        <div class="kind">
          <b class="count">{count_of(desk.plan.figures, kind).with_noun(kind.one, kind.many)}</b>
          <span>
            "at "
            <input
              class="screen-only"
              aria-label="Price per {kind.one}"
              inputmode="decimal"
              value={@rates.value.per(kind)}
              on.change={set_rate(kind, value)}
            />
            <span class="print-only">{shown(@rates.value.per(kind))}</span>
            " each"
          </span>
          <span class="subtotal">{shown(subtotal(desk.plan.figures, @rates.value, kind))}</span>
        </div>
      }
    </div>
    <p class="muted screen-only">
      "Put in your own rates, in any currency. They're kept from job to job."
    </p>
  </section>
}
