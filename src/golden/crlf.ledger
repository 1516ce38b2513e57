LEDGER 2
†]ˆT“ZØÊÙîëü‚"ÖcãNPAY26-29115c56êdBS4Hnot oursBS2Hnot oursEPAY26Àüú¤\Qû‰øÅ"Ö¢–ÂªÍŞ2ø…ß0¤n©~ÕçJAnn ArcheràæBS1K900-01-0001€XO¡Ì9Å• ÷GPENSION‚$ôaRQæO‚ß0Ø]JAcme ToolsF11-111…ß0¤n©~ÕçJBen Okafori‡
BS2K900-01-0O02ÚŸI`‚$ôaRQæO‚ß0Ø]JAcme ToolsF11-111„lJÖ‹"ÖşÀ×³NPAY26-29115c56¡,Å•EİStax id is not validCE12à¡–ÂªÍŞ2ø…ß0¤n©~ÕçICy NguyenÂ.BS3K900-01-0003k]¢Ì9Å•h§GPENSIONÀÔFHEALTH‚$ôaRQæO‚ß0Ø]JAcme ToolsF11-111àà¢–ÂªÍŞ2ø…ß0¤n©~ÕçIDi MoreauĞØBS4K900-01-0004Ğƒ¡Ì9Å•	DTIPS‚$ôašPæO‚ß0Ø]JBolt CafÃ©F22-222…ß0¤n©~ÕçHEd Silvaà"BS5K900-01-0005ô`‚$ôaRQ›P‚ß0Ø]JBolt CafÃ©F22-222„lJÖ‹"ÖşÀ×³NPAY26-29115c56¡,Å•EİX tips are more than were reportedCE40à¢–ÂªÍŞ2ø…ß0¤n©~ÕçJBen Okafori‡
BS2K900-01-0002ÚŸI`‚$ôaRQæO‚ß0Ø]JAcme ToolsF11-111…ß0¤n©~ÕçIDi MoreauĞØBS4K900-01-0004Ğƒ¡Ì9Å•÷€DTIPS‚$ôašPæO‚ß0Ø]JBolt CafÃ©F22-222„lJÖ‹"ÖşÀ8NPAY26-a1a823dc`NPAY26-a1a823dc—1¼