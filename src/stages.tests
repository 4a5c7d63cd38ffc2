// Takes an inventory's text through the program's stages, as far as a test needs to go.
import ./inventory { Inventory }
import ./main { Refusal, analyze }
import ./parse { Mistake, parse }
import ./plan { plan }
import ./resize { Resize }
import ./samples { Sample, number_name }
import ./trace { Trace, trace }

pub fn find_mistake(text: Str) -> Mistake? {
  _ = parse(text) catch mistake { return mistake }
  none
}

pub data Traced { inventory: Inventory, reach: Trace }

pub fn trace_text(text: Str, field: Str) -> Traced {
  inventory = parse(text)
  reach = trace(inventory, inventory.find_field(field) else panic("the test declares it"))
  Traced { inventory, reach }
}

pub fn trace_sample(sample: Sample) -> Traced { trace_text(sample.text, number_name) }

pub fn Traced.resizes(self, extra: Size) -> List<Resize> { plan(@inventory, @reach, extra) }

pub fn plan_sample(sample: Sample) -> List<Resize> { trace_sample(sample).resizes(sample.extra) }

// Widens the samples' number, and returns the report, even if that's a refusal.
pub fn output_of(text: Str, width: Size) -> Text {
  analyze(text, number_name, width) catch Refusal(refusal) { refusal.report }
}
