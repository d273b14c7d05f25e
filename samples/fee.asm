# The fee for one transfer, in cents. It prints -1 if the amount isn't positive.
        input amount
        input is_foreign
        ble amount, 0, refuse

        # Transfers under $100 are free. The rest cost 0.5%, up to $25.
        set fee, 0
        blt amount, 10000, surcharge
        div fee, amount, 200
        min fee, fee, 2500

surcharge:
        beq is_foreign, 0, done
        add fee, fee, 300
done:   output fee
        halt

refuse: output -1
        halt
