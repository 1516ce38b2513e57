LEDGER 2
†]ˆT“ZØÊÙîëü‚"ÖcãNPAY26-071e6906ê`EPAY26À¦…,£\Qû‰øÅ"Ö¢–ÂªÍÞ2ø…ß0¤n©~ÕçJAnn ArcheràæBS1K900-01-0001€XO¡Ì9Å• ÷GPENSION‚$ôaRQæO‚ß0Ø]JAcme ToolsF11-111…ß0¤n©~ÕçJBen Okafori‡
DS2Â K900-01-0O02ÚŸI`‚$ôaRQæO‚ß0Ø]JAcme ToolsF11-111„lJÖ‹"ÖŽþÀ×³NPAY26-071e6906¡,Å•EÝStax id is not validCE12à¡–ÂªÍÞ2ø…ß0¤n©~ÕçICy NguyenÂ.BS3K900-01-0003k]¢Ì9Å•h§GPENSIONÀÔFHEALTH‚$ôaRQæO‚ß0Ø]JAcme ToolsF11-111àà¢–ÂªÍÞ2ø…ß0¤n©~ÕçIDi MoreauÐØBS4Nâ€‹900-01-0004Ðƒ¡Ì9Å•	DTIPS‚$ôašPæO‚ß0Ø]JBolt CafÃ©F22-222…ß0¤n©~ÕçHEd Silvaà"BS5K900-01-0005ô`‚$ôaRQ›P‚ß0Ø]JBolt CafÃ©F22-222„lJÖ‹"ÖŽþÀ×³NPAY26-071e6906¡,Å•EÝX tips are more than were reportedCE40àÅ[È