manuscript,reader,verdict
Salt Road,Ana,yes
Tin Orchard,,
Low Water,Ana,no
Far Field,Ana,yes
Far Field,Ben,
