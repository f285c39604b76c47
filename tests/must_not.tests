import ./portal { readings }

fn must_not(phrase: Str) -> Text { readings(phrase) }

test must_not {
  "flat, must not be on the ground floor" => "flat -floor=0"
  "can't be more than 500k"               => "-price>=500001"
  "shouldnt be leasehold"                 => "-leasehold"
  "mustn’t have a basement"               => "-basement"
  "cannot be far from Kew"                => "near:Kew"
  "near work should not have a lift"      => "-lift ?<near work>"
  "must have a garden"                    => "garden"
  "must not be haunted"                   => "?<must not be haunted>"
}
