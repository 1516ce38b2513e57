ACK|PAY26-29115c56|1|PARTIAL
ERROR|6|E12|tax id is not valid
END|1
ACK|PAY26-29115c56|3|PARTIAL
ERROR|5|E40|tips are more than were reported
END|1
