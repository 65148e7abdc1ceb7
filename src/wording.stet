// What a notice says.
import ./calendar { Stage }
import ./lifecycle { Possession }

// Returns the notice's subject and its body.
pub fn notice(
  possession_id: Int,
  possession: Possession,
  stage: Stage,
  version: Int,
  change_id: Int?,
) -> (Text, Text) {
  plan = possession.plan
  warning = if possession.is_canceled { "CANCELED " } else { "" }
  cause = if change_id is some(id) { " It announces change {id}." } else { "" }
  heading = "{warning}Possession {possession_id}: {stage.name} notice, version {version}"
  body = """
    {heading}

    Line:         {plan.line}
    Mileage:      {plan.from_mileage} to {plan.to_mileage}
    Starts:       {calendar.local_text(plan.starts_at)}
    Ends:         {calendar.local_text(plan.ends_at)}
    Railway week: from Saturday {calendar.date_of(plan.week())}

    This replaces every earlier notice of this possession.{cause}
    """

  ("{heading} ({plan.line})", body + "\n")
}
