// The verdict, the findings and each area's balance, which follow the plan as it's drawn.
import icons { Icon }
import ../report
import ../rules/findings { Finding }
import ../rules/review { Account }
import ../rules/takeoff { Amount }
import ../state/document
import ../state/editor
import ../words

pub view Verdict() {
  verdict = document.verdict
  icon = match verdict {
    :problems(_) => icons.triangle_alert
    :nothing_proposed => icons.pencil_ruler
    :passes => icons.circle_check
  }

  <p
    class="verdict"
    class.fails={verdict is :problems(_)}
    class.passes={verdict == :passes}
    role="status"
  >
    <Icon name={icon}/>
    {report.headline(verdict)}
  </p>
}

pub view BalancePanel() {
  for account in document.review.accounts key account.area.id { <AreaCard account={account}/> }
  if document.review.accounts.is_empty() {
    <p class="empty">"There's no water level area. Draw one under Existing site."</p>
  }

  if not document.found.is_empty() {
    <ul class="findings" aria-label="Findings">
      for i, finding in document.found key i { <FindingRow finding={finding}/> }
    </ul>
  }
}

view FindingRow(finding: Finding) {
  <li class.problem={finding.is_problem()}>
    <Icon name={if finding.is_problem() { icons.circle_x } else { icons.info }}/>
    if finding is :short(_, _) | :cut_off(_, _) {
      <span>{report.sentence(finding, document.plan)}</span>
    } else {
      <button class="plain" on.click={editor.go_to(finding.subject())}>
        {report.sentence(finding, document.plan)}
      </button>
    }
  </li>
}

view AreaCard(account: Account) {
  balance = account.balance
  longest = max(balance.required(), balance.provided())
  lines = report.ledger(account, document.plan.rules)

  <details class="account" class.short={balance.shortfall() > 0}>
    <summary>
      <h3>{account.area.name}</h3>
      <Outcome account={account}/>
      <Bar class="owed" label="Owed" amount={balance.required()} longest={longest}/>
      <Bar class="provided" label="Provided" amount={balance.provided()} longest={longest}/>
    </summary>
    <dl class="working">
      for line in lines {
        <div>
          <dt>{line.item}<small>{line.working}</small></dt>
          <dd>
            if line.owed.is_empty() { "{line.provided} provided" } else { "{line.owed} owed" }
          </dd>
        </div>
      }
    </dl>
    <p>
      if lines.is_empty() { "The plan changes nothing here." } else { {report.storage(account)} }
    </p>
  </details>
}

pub view Outcome(account: Account) {
  <span class="badge {if account.balance.shortfall() > 0 { "danger" } else { "success" }}">
    {report.outcome(account)}
  </span>
}

view Bar(label: Str, amount: Amount, longest: Amount, ...span) {
  percent = if longest == 0 { 0 } else { 100 * amount.units / longest.units }
  <span class="bar" ...>
    <span>{label}</span>
    <span class="track"><span style.width="{percent}%"></span></span>
    <span class="amount">{words.square_meters(amount)}</span>
  </span>
}
