import ./instruction { Array, Label, Variable }

const x = Variable(0)
const xs = Array(0)
const top = Label(0)

test fusion_of {
  [:load(x), :store(x)]                                      => :assign
  [:load(x), :push(1), :add, :store(x)]                      => :calculate
  [:load(x), :load(x), :push(2), :multiply, :add]            => :add_product
  [:load(x), :push(1), :add, :get(xs)]                       => :get_at_sum
  [:load(x), :get(xs), :push(1), :less, :jump_if(top)]       => :left_item_branch
  [:load(x), :push(1), :add, :store(x), :jump(top)]          => :step_jump
  [:load(x), :get(xs), :push(1), :add, :set(xs), :jump(top)] => :set_item
}

expect Fusion.all.all(fusion => fusion.core[0] != :source)
