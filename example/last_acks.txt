ACK|PAY26-29115c56|2|ACCEPTED
END|0
ACK|PAY26-3014d2a2|4|ACCEPTED
END|0
