// What the town has to raise, and the rules that it bills by.
import ./assessment { Percent, Relief }
import ./billing { Rate, Rules }
import ./installments
import ./money { Amount }
import ./names { Names }

pub data Class { name: Text, assessed_at: Percent }
pub data Exemption { name: Text, relief: Relief }
pub data Fund { name: Text, need: Amount, ceiling: Rate? }

pub data Budget {
  town: Text,
  rules: Rules,
  installments: installments.Count,
  classes: List<Class>,
  exemptions: List<Exemption>,
  funds: List<Fund>,
}

// Each of these fails if a name is blank or repeated.
pub fn Budget.class_names(self) -> Names { Names.of("class", @classes.map(class => class.name)) }

pub fn Budget.exemption_names(self) -> Names {
  Names.of("exemption", @exemptions.map(exemption => exemption.name))
}

pub fn Budget.fund_names(self) -> Names { Names.of("fund", @funds.map(fund => fund.name)) }
