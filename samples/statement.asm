# A month's statement for a checking account. Money is in cents, and a month has 30 days.
#
# Input:  plan, opening balance, overdraft limit, count, and then day, kind and amount for each item.
#   Plans: 0 basic, 1 student, 2 premium, 3 business.
#   Kinds: 0 deposit, 1 cash deposit, 2 card, 3 card abroad, 4 other bank's ATM, 5 transfer,
#          6 wire abroad, 7 check.
# Output: item fees, overdraft fees, declined items, monthly fee, cashback, interest, closing balance.
#   Bad input prints only an error code, from -1 to -6.
#
# Memory: the tariff is at 0, with 5 words for each plan. The ledger is at 1000, with 2 words for
# each item: a key of day * 8 + kind, and the amount.

        call fill_tariff
        input plan
        blt plan, 0, bad_plan
        bgt plan, 3, bad_plan
        input balance
        input limit
        blt limit, 0, bad_limit
        input count
        blt count, 0, bad_count
        bgt count, 500, bad_count
        call load_plan
        call read_ledger
        call run_month
        call monthly_fee
        call cashback
        call interest
        output item_fees
        output overdraft_fees
        output declined
        output upkeep
        output reward
        output earned
        sub balance, balance, upkeep
        add balance, balance, reward
        add balance, balance, earned
        output balance
        halt

bad_plan:   output -1
            halt
bad_limit:  output -2
            halt
bad_count:  output -3
            halt
bad_day:    output -4
            halt
bad_kind:   output -5
            halt
bad_amount: output -6
            halt

# Monthly fee, the average balance that waives it, free ATM visits, free checks, cashback per 10,000.
fill_tariff:
        store 0, 1200
        store 1, 150000
        store 2, 1
        store 3, 2
        store 4, 25
        store 5, 400
        store 6, 20000
        store 7, 2
        store 8, 0
        store 9, 50
        store 10, 2500
        store 11, 1500000
        store 12, 4
        store 13, 10
        store 14, 150
        store 15, 3000
        store 16, 2500000
        store 17, 0
        store 18, 3
        store 19, 100
        ret

load_plan:
        mul at, plan, 5
        load upkeep, at
        add at, at, 1
        load waiver, at
        add at, at, 1
        load free_visits, at
        add at, at, 1
        load free_checks, at
        add at, at, 1
        load reward_rate, at
        ret

# An insertion sort, so that each day's deposits come before its debits.
read_ledger:
        set end, 1000
next_input:
        ble count, 0, ledger_read
        input day
        blt day, 1, bad_day
        bgt day, 30, bad_day
        input kind
        blt kind, 0, bad_kind
        bgt kind, 7, bad_kind
        input amount
        ble amount, 0, bad_amount
        mul key, day, 8
        add key, key, kind
        set at, end
make_room:
        ble at, 1000, insert
        sub from, at, 2
        load word, from
        ble word, key, insert
        store at, word
        add from, from, 1
        load word, from
        add to, at, 1
        store to, word
        sub at, at, 2
        jump make_room
insert: store at, key
        add at, at, 1
        store at, amount
        add end, end, 2
        sub count, count, 1
        jump next_input
ledger_read:
        ret

run_month:
        set at, 1000
        set today, 1
        set lowest, balance
next_item:
        bge at, end, end_of_day
        load key, at
        div day, key, 8
        bgt day, today, end_of_day
        rem kind, key, 8
        add at, at, 1
        load amount, at
        add at, at, 1
        call post
        jump next_item
end_of_day:
        add balance_days, balance_days, balance
        min lowest, lowest, balance
        call accrue
        set charged_today, 0
        add today, today, 1
        ble today, 30, next_item
        ret

post:   call price
        bgt kind, 1, debit
        add balance, balance, amount
        sub balance, balance, fee
        add item_fees, item_fees, fee
        bne kind, 0, posted
        add deposited, deposited, amount
        ret
debit:  add cost, amount, fee
        add available, balance, limit
        bgt cost, available, decline
        sub balance, balance, cost
        add item_fees, item_fees, fee
        bgt kind, 3, overdrawn
        add card_spend, card_spend, amount
# Being more than $50 overdrawn costs $35 an item, or $10 for a student. Items of up to $5 are free,
# and so are those after the third in a day. The month's charges stop at $175.
overdrawn:
        bge balance, -5000, posted
        ble amount, 500, posted
        bge charged_today, 3, posted
        add charged_today, charged_today, 1
        set fee, 3500
        bne plan, 1, charge
        set fee, 1000
charge: sub room, 17500, overdraft_fees
        min fee, fee, room
        add overdraft_fees, overdraft_fees, fee
        sub balance, balance, fee
posted: ret
# A check that bounces costs $15.
decline:
        add declined, declined, 1
        bne kind, 7, posted
        add item_fees, item_fees, 1500
        sub balance, balance, 1500
        ret

# Sets the item's fee. A declined item still uses up a free visit or check.
price:  set fee, 0
        beq kind, 1, price_cash
        beq kind, 3, price_abroad
        beq kind, 4, price_atm
        beq kind, 5, price_transfer
        beq kind, 6, price_wire
        beq kind, 7, price_check
        ret
# A business pays 0.3% on the month's cash above $5,000.
price_cash:
        bne plan, 3, priced
        add cash, cash, amount
        sub part, cash, 500000
        max part, part, 0
        min part, part, amount
        set rate, 30
        jump apply_rate
# 2.75% and at least 50 cents, but free on the premium plan.
price_abroad:
        beq plan, 2, priced
        set part, amount
        set rate, 275
        call apply_rate
        max fee, fee, 50
        ret
# $2.50 after the free visits, and $1 more above $400.
price_atm:
        sub free_visits, free_visits, 1
        bge free_visits, 0, priced
        set fee, 250
        ble amount, 40000, priced
        add fee, fee, 100
        ret
# Free under $100, and otherwise 0.5%, up to $25.
price_transfer:
        blt amount, 10000, priced
        set part, amount
        set rate, 50
        call apply_rate
        min fee, fee, 2500
        ret
# $15 plus 0.8%, or 0.4% from $10,000, up to $90. Premium and business plans pay three quarters.
price_wire:
        set part, amount
        set rate, 80
        blt amount, 1000000, wire_rate
        set rate, 40
wire_rate:
        call apply_rate
        add fee, fee, 1500
        min fee, fee, 9000
        blt plan, 2, priced
        mul fee, fee, 3
        div fee, fee, 4
        ret
price_check:
        sub free_checks, free_checks, 1
        bge free_checks, 0, priced
        set fee, 75
priced: ret

# fee = part * rate / 10,000, with half a cent rounded to the even cent.
apply_rate:
        mul exact, part, rate
        div fee, exact, 10000
        rem rest, exact, 10000
        blt rest, 5000, rounded
        bgt rest, 5000, round_up
        rem rest, fee, 2
        beq rest, 0, rounded
round_up:
        add fee, fee, 1
rounded:
        ret

# A day's interest. Debt costs 18.9% a year. Savings earn 0.1%, and 1.5% more above $10,000.
accrue: blt balance, 0, accrue_debt
        mul part, balance, 10
        add accrued, accrued, part
        sub part, balance, 1000000
        ble part, 0, accrued_today
        mul part, part, 150
        add accrued, accrued, part
        ret
accrue_debt:
        mul part, balance, 1890
        add accrued, accrued, part
accrued_today:
        ret

# The plan's average balance waives the fee, and so do deposits of $2,500 on a personal plan.
# An account that never fell below $500 pays half.
monthly_fee:
        div average, balance_days, 30
        bge average, waiver, waive
        beq plan, 3, discount
        bge deposited, 250000, waive
discount:
        blt lowest, 50000, upkeep_set
        div upkeep, upkeep, 2
        ret
waive:  set upkeep, 0
upkeep_set:
        ret

# Up to $50, for card spending of at least $200 in a month with no overdraft fee.
cashback:
        blt card_spend, 20000, no_reward
        bgt overdraft_fees, 0, no_reward
        set part, card_spend
        set rate, reward_rate
        call apply_rate
        min reward, fee, 5000
no_reward:
        ret

# A year has 360 days. Tax of 24% is withheld from interest of $10 or more.
interest:
        div earned, accrued, 3600000
        blt earned, 1000, untaxed
        set part, earned
        set rate, 2400
        call apply_rate
        sub earned, earned, fee
untaxed:
        ret
