# A made-up government digital team. Everyone has ten hours of meetings a week.

# person Name | team | role | hours
person Amara Okafor | Passports | Developer | Mon-Fri 09:00-12:30 13:30-17:30
person Tom Whitlock | Passports | Developer | Mon-Fri 08:30-12:30 13:30-17:00
person Priya Nair | Passports | Designer | Mon-Fri 09:00-12:30 13:30-17:30
person Callum Reid | Passports | Researcher | Mon-Fri 09:30-12:30 13:30-18:00
person Helen Zhou | Passports | Product manager | Mon-Fri 09:00-12:30 13:00-17:00
person Dev Mistry | Passports | Delivery manager | Mon-Fri 08:30-12:30 13:30-17:00
person Sofia Marin | Grants | Developer | Mon-Fri 09:00-12:30 13:30-17:30
person Idris Bello | Grants | Developer | Mon-Fri 09:00-12:30 13:00-17:00
person Niamh Doyle | Grants | Designer | Mon-Fri 09:00-12:30 13:30-17:30
person Owen Pryce | Grants | Researcher | Mon-Fri 08:00-12:30 13:30-16:30
person Yasmin Haddad | Grants | Product manager | Mon-Fri 09:00-12:30 13:30-17:30
person Marcus Lowe | Grants | Delivery manager | Mon-Fri 09:00-12:30 13:30-17:30
person Kenji Sato | Licensing | Developer | Mon-Thu 08:30-12:30 13:30-17:30; Fri 08:30-12:30 13:30-17:30 weeks 1 3
person Freya Lund | Licensing | Developer | Mon-Fri 09:00-12:30 13:30-17:30
person Leon Baptiste | Licensing | Designer | Mon-Fri 09:00-12:30 13:00-17:00
person Ruth Adler | Licensing | Researcher | Mon-Thu 09:00-12:30 13:30-17:30
person Gareth Moss | Licensing | Product manager | Mon-Fri 08:30-12:30 13:30-17:00
person Zara Malik | Licensing | Delivery manager | Mon-Fri 09:00-12:30 13:30-17:30

# protect times | people
protect Wed 13:00-18:00 | everyone

# meeting Name | times | attendees, and optionally | fixed or | within times
meeting Directorate update | Wed 15:00-15:30 | everyone
meeting Show and tell | Fri 14:45-15:45 weeks 2 4 | everyone
meeting Security briefing | Fri 15:15-15:45 weeks 1 3 | everyone
meeting All-staff call | Mon 11:00-12:00 week 1 | everyone | fixed

meeting Passports stand-up | Mon-Fri 09:30-09:45 | Passports | within Mon-Fri 09:00-11:00
meeting Passports planning | Tue 10:00-12:00 weeks 1 3 | Passports
meeting Passports retro | Tue 11:00-12:00 weeks 2 4 | Passports
meeting Passports refinement | Mon 14:45-15:45 | Passports
meeting Passports risk review | Thu 15:15-15:45 | Passports
meeting Passports playback | Thu 11:45-12:30 | Passports
meeting Policy catch-up | Wed 10:30-11:30 | Passports

meeting Grants stand-up | Mon-Thu 10:30-10:45 | Grants | within Mon-Fri 09:00-11:00
meeting Grants planning | Mon 13:30-15:30 weeks 1 3 | Grants
meeting Grants retro | Mon 15:00-16:00 weeks 2 4 | Grants
meeting Grants refinement | Thu 14:45-15:45 | Grants
meeting Grants playback | Fri 09:00-10:00 | Grants
meeting Finance check-in | Wed 16:00-16:30 | Grants
meeting Supplier review | Fri 13:30-14:30 | Grants | fixed

meeting Licensing stand-up | Mon-Thu 09:15-09:30 | Licensing | within Mon-Fri 09:00-11:00
meeting Licensing planning | Wed 09:30-11:30 weeks 2 4 | Licensing
meeting Licensing retro | Wed 11:00-12:00 weeks 1 3 | Licensing
meeting Licensing refinement | Thu 14:00-15:00 | Licensing
meeting Licensing playback | Mon 10:30-11:30 | Licensing
meeting Casework review | Tue 11:30-12:30 | Licensing
meeting Operations check-in | Mon 15:15-15:45 | Licensing
meeting Performance figures | Thu 16:00-16:30 week 4 | Licensing

meeting Architecture forum | Tue 14:45-15:45 | Developer
meeting Release board | Thu 10:45-11:30 | Developer
meeting Incident review | Mon 16:00-16:45 | Developer
meeting Design crit | Tue 14:30-16:00 | Designer, Researcher
meeting Accessibility clinic | Thu 10:45-11:45 | Designer, Researcher
meeting Portfolio board | Tue 14:00-15:30 | Product manager, Delivery manager | fixed
meeting Dependencies sync | Fri 10:30-11:00 | Product manager, Delivery manager
meeting Spend control | Thu 11:00-11:30 | Product manager, Delivery manager
meeting Mentoring | Tue 10:15-10:45 | Kenji Sato, Ruth Adler
meeting Research ethics panel | Wed 16:00-17:00 week 3 | Ruth Adler
